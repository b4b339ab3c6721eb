// The two towers, side by side under one sky.
import ../picture/cutaway { Cutaway }
import ../picture/sky { Sky }
import ../rules/day { Side }
import ./scoreboard { Scoreboard, Verdict }

pub view Scene() {
  <div class="scene">
    <Sky/>
    <Verdict/>
    <div class="towers">
      for side in Side.all {
        <section class="tower {side.name}" aria-label={side.label}>
          <Scoreboard side={side}/>
          <Cutaway side={side}/>
        </section>
      }
    </div>
  </div>
}
