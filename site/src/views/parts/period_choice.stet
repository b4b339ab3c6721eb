// A menu of the parts of the day.
import ../../rules/waits { Period }
import ../../words

pub view PeriodChoice(period: Period, on.choose: Period) {
  <select aria-label="Part of the day" value={period} on.change={on.choose(value)}>
    for choice in Period.all {
      <option value={choice.name}>
        "{choice.label}, {words.clock(choice.start)} to {words.clock(choice.end)}"
      </option>
    }
  </select>
}
