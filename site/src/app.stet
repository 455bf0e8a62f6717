import icons { Icon }
import ./rules/menu { Dish }
import ./views/chart { Legend }
import ./views/counter { Counter }
import ./views/radio { Radio }
import ./views/rail { Rail }
import ./views/scoreboard { Scoreboard }

view Page() {
  <div class="page dark">
    <header class="masthead">
      <h1><Icon name={icons.chef_hat}/>"Cook Another Batch"</h1>
      <p>"Cook too soon and it's binned. Cook too late and halftime walks away."</p>
    </header>
    <Scoreboard/>
    <main class="service">
      <div class="pass"><Rail/><Radio/></div>
      <div class="counters">
        for dish in Dish.all { <Counter dish={dish}/> }
        <Legend/>
      </div>
    </main>
  </div>
}
