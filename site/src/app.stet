import icons { Icon }
import notices { Notices }
import widgets/dialog
import widgets/toasts
import widgets/tooltips
import ./editor
import ./keys
import ./presses
import ./views/details { Details }
import ./views/filmstrip { Filmstrip }
import ./views/rings_panel { RingsPanel }
import ./views/set_picker { SetPicker }
import ./views/setup_panel { SetupPanel }
import ./views/stage { Legend, Stage }
import ./views/toolbar { Toolbar }
import ./views/verdict { Verdict }

view Page() {
  <div class="app" on.keydown={keys.press(event)} on.mount={presses.watch()}>
    <header class="top">
      <h1><Icon name={icons.scan_eye}/>"Eye Tracking Screen Layout"</h1>
      <Toolbar/>
    </header>
    <SetupPanel/>
    <main>
      if editor.is_unreadable {
        <p class="alert warning">
          "The layout in this browser couldn't be read, so this is an example."
        </p>
      }
      <Verdict/>
      <Stage/>
      <Legend/>
      <SetPicker/>
      <Filmstrip/>
      <Details/>
    </main>
    <RingsPanel/>
    <dialog.ConfirmDialog/>
    // Left to Stet, these would be drawn over the toasts and over any dialog.
    <div class="notices" tabindex="-1"><Notices/><Notices status/></div>
    <toasts.ToastList/>
    <tooltips.Tooltips/>
  </div>
}
