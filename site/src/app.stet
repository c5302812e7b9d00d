// A booking board for rooms that divide and combine.
import icons { Icon }
import widgets/tooltips
import ./views/board { Board }
import ./views/day_picker { DayPicker }

view Page() {
  <div class="app">
    <header class="top-bar">
      <h1><Icon name={icons.map}/>"Folding Walls"</h1>
      <DayPicker/>
    </header>
    <main><Board/></main>
    <tooltips.Tooltips/>
  </div>
}
