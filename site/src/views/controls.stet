// The manager's switches: the dispatch method, each car's duty, and sending a car to the lobby.
import icons { Icon }
import ../keys
import ../rules/building { CarId, Floor, car_count, lobby, top_floor }
import ../rules/car { Car, capacity, halves_per_floor }
import ../rules/driver { movers_floor }
import ../rules/settings { Duty, Method }
import ../state/edits
import ../state/session
import ../words

pub view Controls() {
  <section>
    <h2>"Dispatch in your tower"</h2>
    for method in Method.all { <MethodButton method={method}/> }
  </section>
  <section>
    <h2>"Your cars"</h2>
    for id in 0..car_count { <CarControls id={id}/> }
  </section>
}

table summary_of(method: Method) -> Str {
  :buttons => "Take any car that's going your way."
  :keypads => "Enter a floor, and ride with its group."
}

view MethodButton(method: Method) {
  <button
    class="plain method"
    aria-label={method.label}
    aria-pressed={session.settings.method == method}
    on.click={edits.make(:method(method))}
  >
    <Icon name={if method == :buttons { icons.chevrons_up_down } else { icons.grip }}/>
    <span><strong>{method.label}</strong><small>{summary_of(method)}</small></span>
  </button>
}

view CarControls(id: CarId) {
  live duty = session.settings.duties[id]
  live status = status_of(session.study.day.yours.cars[id], @duty)
  name = "car {words.letter(id)}"

  <div class="car car-{id}" class.withdrawn={not @duty.takes_calls()}>
    <span class="letter">{words.letter(id)}</span>
    <div class="facts">
      <span class="doing">{@status}</span>
      if @duty is :parked(floor) { <ParkingFloor id={id} floor={floor}/> }
    </div>
    <div class="segmented" role="group" aria-label="Duty of {name}">
      <DutyButton
        id={id}
        duty={:ordinary}
        label="Run"
        hint="Answers calls, and waits where it ends up"
      />
      <DutyButton
        id={id}
        duty={if @duty is :parked(_) { @duty } else { :parked(lobby) }}
        label="Park"
        hint="Answers calls, and then goes back to a floor that you choose"
      />
      <DutyButton
        id={id}
        duty={:movers}
        label="Movers"
        hint="Drops off its riders, and then carries only furniture"
      />
      <DutyButton
        id={id}
        duty={:out_of_service}
        label="Off"
        hint="Drops off its riders, and then goes out of service"
      />
    </div>
    <button
      class="small send"
      aria-label="Car {words.letter(id)}: To lobby"
      data-tip="Goes to the lobby once, answering no calls on the way"
      disabled={not session.study.day.yours.can_send(id)}
      on.click={edits.make(:send(id))}
    >
      "To lobby"
    </button>
    if not session.settings.can_spare(id) {
      <p class="last" role="status">
        "This is the last car taking calls, so it can't be withdrawn."
      </p>
    }
  </div>
}

view DutyButton(id: CarId, duty: Duty, label: Str, hint: Str) {
  <button
    class="small"
    aria-label="Car {words.letter(id)}: {label}"
    aria-pressed={session.settings.duties[id] == duty}
    data-tip={hint}
    disabled={not session.settings.allows(:duty(id, duty))}
    on.click={edits.make(:duty(id, duty))}
  >
    {label}
  </button>
}

view ParkingFloor(id: CarId, floor: Floor) {
  <select
    aria-label="Parking floor of car {words.letter(id)}"
    value={floor}
    on.keydown={keys.press_on_parking_floor(event)}
    on.change={edits.make(:duty(id, :parked(value)))}
  >
    for choice in reverse lobby..=top_floor {
      <option value="{choice}">"Parks at {words.floor_sign(choice)}"</option>
    }
  </select>
}

fn status_of(car: Car, duty: Duty) -> Text {
  if not duty.takes_calls() and not car.riders.is_empty() {
    return "Dropping off {car.riders.size.with_noun("rider", "riders")} first"
  }

  if car.is_sent {
    to_drop = car.riders.count(rider => rider.to != lobby)
    if to_drop > 0 { return "{to_drop} to drop, then lobby" }
    if not car.is_at(lobby) { return "On its way to the lobby" }
  }

  match duty {
    :ordinary | :parked(_) =>
      "At {words.floor_sign(car.height / halves_per_floor)}, {car.riders.size}/{capacity} aboard"
    :movers => "Moving furniture to floor {movers_floor}"
    :out_of_service => "Out of service"
  }
}
