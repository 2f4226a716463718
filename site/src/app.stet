import ./front_desk { FrontDesk }
import ./fuse_box { FuseBox }
import ./play
import ./stage { NeonSign, Scenery }
import ./word_list { WordList }

view Page() {
  <main
    class="motel dark"
    on.pointerdown={play.note_input(event.touch)}
    on.keydown={play.note_input(false)}
  >
    <header>
      <h1>"No Vacancy, " <span>"Fewer Letters"</span></h1>
      if play.current is not none {
        <button class="ghost small" on.click={play.leave()}>"New sign"</button>
      }
    </header>
    <div class="lot" class.playing={play.current is not none}>
      <Scenery/>
      <NeonSign/>
      if play.current is some(round) {
        <WordList round={round} side={:pink}/>
        <WordList round={round} side={:blue}/>
      } else {
        <FrontDesk/>
      }
    </div>
    if play.current is some(round) { <FuseBox round={round}/> }
  </main>
}
