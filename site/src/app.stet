import icons { Icon }
import widgets/dialog
import widgets/toasts
import widgets/tooltips
import ./collection
import ./views/copy_dialog { CopyDialog }
import ./views/details { Details }
import ./views/mark_dialog { MarkDialog }
import ./views/masthead { Masthead }
import ./views/notice { BrowserPrinter, Printer }
import ./views/overview { Overview }
import ./views/paste_dialog { PasteDialog }
import ./views/record_list { RecordList }
import ./views/report { Report }
import ./views/shelf { Shelf }

with Printer = BrowserPrinter {}

view Page() {
  var is_pasting = false

  <main>
    <Masthead on.add={@is_pasting = true}/>
    if collection.shelf.items.is_empty() {
      <section class="empty">
        <Icon name={icons.library}/>
        <h2>"The shelf is empty"</h2>
        <p>"Open a box, and enter each copy's date, volume and issue number."</p>
        <button on.click={@is_pasting = true}>"Paste the first copies"</button>
      </section>
      if collection.all.record_count() > 0 {
        <section class="stack"><h2>"Records"</h2><RecordList/></section>
      }
    } else {
      <Shelf/>
      <Details/>
      <Overview/>
      <Report/>
    }
    if @is_pasting { <PasteDialog on.close={@is_pasting = false}/> }
    <CopyDialog/>
    <MarkDialog/>
    <dialog.ConfirmDialog/>
    <toasts.ToastList/>
    <tooltips.Tooltips/>
  </main>
}
