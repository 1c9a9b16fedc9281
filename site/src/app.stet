// A newspaper map for placing survey stations, so that every boundary corner can be seen.
import widgets/shortcuts { Command }
import widgets/toasts
import ./choice
import ./desk
import ./field_book { BrowserPrinter, FieldBook, Printer }
import ./hand
import ./history
import ./map/annotations { NoteList }
import ./map/lines { LineKey }
import ./map/map { FarmMap, ViewCaption }
import ./panel/controls { RangeSlider, SeasonSwitch, StationTools }
import ./panel/delay { DelayCheck }
import ./panel/suggestions { Suggestions }
import ./saves
import ./words/summary { deck, headline }

// `saves.revise` moves no station, whatever change it's handed. The season's switch, the range's
// slider and "Stay on the parcel" each claim that they have no other way to save.
claim before saves.supersede(was, now) { now.stations == was.stations }

with Printer = BrowserPrinter {}

const commands = [
  Command { id: history.Direction.back, label: "Undo", keys: "mod+z" },
  Command { id: history.Direction.forward, label: "Redo", keys: "mod+shift+z" },
]

view Page() {
  var listener = shortcuts.Listener()

  <main
    class="light {desk.conditions.season.name}"
    on.keydown={if @listener.press(event, commands) is some(direction) { saves.step(direction) }}
    on.keydown.escape={
      hand.put_back()
      choice.choose(:nothing)
    }
  >
    <p class="masthead">
      <b>"Survey Sight Line Planner"</b><span>"Aldous Farm, Tamarack Road"</span>
    </p>
    <hgroup aria-live="polite">
      <h1>{headline(desk.findings)}</h1>
      <p class="deck" class.open={not desk.findings.is_closed}>{deck(desk.findings)}</p>
    </hgroup>
    <div class="spread">
      <figure><FarmMap/><figcaption><LineKey/><ViewCaption/></figcaption></figure>
      <aside>
        <SeasonSwitch/>
        <RangeSlider/>
        <StationTools/>
        <NoteList notes={desk.map_notes}/>
        <DelayCheck/>
        <Suggestions/>
      </aside>
    </div>
    <FieldBook/>
    <toasts.ToastList/>
  </main>
}
