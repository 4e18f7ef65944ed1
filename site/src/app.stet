import widgets/tooltips
import ./views/header { Header }
import ./views/matrix { Matrix }
import ./views/toolbar { Toolbar }

view Page() {
  <div class="app">
    <Header/>
    <main>
      <Toolbar/>
      <Matrix/>
    </main>
    <tooltips.Tooltips/>
  </div>
}
