import icons { Icon }
import ./views/filmstrip { Filmstrip }
import ./views/rings_panel { RingsPanel }
import ./views/setup_panel { SetupPanel }
import ./views/stage { Legend, Stage }

view Page() {
  <div class="app">
    <header class="top">
      <h1><Icon name={icons.scan_eye}/>"Eye Tracking Screen Layout"</h1>
    </header>
    <SetupPanel/>
    <main>
      <Stage/>
      <Legend/>
      <Filmstrip/>
    </main>
    <RingsPanel/>
  </div>
}
