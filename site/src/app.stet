import widgets/tooltips
import ./views/cloth { Cloth }
import ./views/mats { Mats }

view Page() {
  <main class="dark">
    <h1>"Ripples in the Teacher’s Tea"</h1>
    <Cloth/>
    <Mats/>
    <tooltips.Tooltips/>
  </main>
}
