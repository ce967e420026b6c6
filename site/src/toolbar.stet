// The settings and dialogs at the top of the page.
import ./preferences { Tempo }

pub view Toolbar() {
  <div class="toolbar">
    <select aria-label="Tempo" value={preferences.tempo} on.change={preferences.set_tempo(value)}>
      for tempo in Tempo.all { <option value={tempo.name}>{tempo.label}</option> }
    </select>
  </div>
}
