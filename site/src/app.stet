// A planner for a tabletop railway, which finds the spare pieces that will close a loop.
import icons { Icon }
import ./views/table { TableView }

view Page() {
  <div class="planner">
    <header>
      <h1><Icon name={icons.train_track}/>"Track Closer"</h1>
    </header>
    <main><TableView/></main>
  </div>
}
