import widgets/tooltips
import ./views/details { Details }
import ./views/shelf { Shelf }

view Page() {
  <main>
    <h1>"Newsletter Run Shelf"</h1>
    <Shelf/>
    <Details/>
    <tooltips.Tooltips/>
  </main>
}
