// A page for planning how a stadium's steel is loaded, so that it comes off in the order it goes
// up.
import icons { Icon }
import ./state/desk
import ./views/scoreboard { Scoreboard }

view Page() {
  <div class="app">
    <header class="masthead">
      <span class="logo"><Icon name={icons.layers}/></span>
      <hgroup>
        <h1>"Steel Delivery Load Order"</h1>
        <p>{desk.job.name}</p>
      </hgroup>
    </header>
    <main>
      <Scoreboard/>
    </main>
  </div>
}
