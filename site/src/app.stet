import icons { Icon }
import ./shift
import ./views/counter { Counters }
import ./views/radio { Radio }
import ./views/rail { Rail }
import ./views/report { Report }
import ./views/scoreboard { Scoreboard }

view Page() {
  <div class="page dark">
    <header class="masthead">
      <h1><Icon name={icons.chef_hat}/>"Cook Another Batch"</h1>
      <p>"Cook too soon and it's binned. Cook too late and halftime walks away."</p>
    </header>
    <Scoreboard/>
    if shift.is_closed {
      <main><Report/></main>
    } else {
      <main class="service">
        <div class="pass"><Rail/><Radio/></div>
        <Counters/>
      </main>
    }
  </div>
}
