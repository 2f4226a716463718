import ./front_desk { FrontDesk }
import ./stage { NeonSign, Scenery }

view Page() {
  <main class="motel dark">
    <header>
      <h1>"No Vacancy, " <span>"Fewer Letters"</span></h1>
    </header>
    <div class="lot">
      <Scenery/>
      <NeonSign/>
      <FrontDesk/>
    </div>
  </main>
}
