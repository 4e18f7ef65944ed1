import ./views/matrix { Matrix }
import ./views/toolbar { Toolbar }

view Page() {
  <div class="app">
    <main>
      <Toolbar/>
      <Matrix/>
    </main>
  </div>
}
