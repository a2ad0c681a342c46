// Practice at writing braille with a slate and stylus.
import ./views/workbench { Workbench }

view Page() {
  <div class="app">
    <header class="masthead"><h1>"Braille Slate Practice"</h1></header>
    <main><Workbench/></main>
  </div>
}
