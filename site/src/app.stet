import icons { Icon }
import widgets/toasts { ToastList }
import ./address
import ./front_desk { FrontDesk }
import ./fuse_box { FuseBox }
import ./house_rules { HouseRules }
import ./play
import ./scoreboard { Scoreboard }
import ./sound
import ./stage { NeonSign, Scenery }
import ./word_list { WordList }

view Page() {
  <main
    class="motel dark"
    on.pointerdown={play.note_input(event.touch)}
    on.keydown={play.note_input(false)}
    on.pointerup={sound.wake()}
    on.keyup.enter={sound.wake()}
    on.keyup.space={sound.wake()}
  >
    <header>
      <h1>"No Vacancy, " <span>"Fewer Letters"</span></h1>
      if play.series is some(series) { <Scoreboard series={series}/> }
      <Toolbar/>
    </header>
    <div class="lot" class.playing={play.current is not none}>
      <Scenery/>
      <NeonSign/>
      if play.current is some(round) {
        <WordList round={round} side={:pink}/>
        <WordList round={round} side={:blue}/>
      } else {
        <FrontDesk/>
      }
    </div>
    if play.contest is some(contest) { <FuseBox contest={contest}/> }
    <ToastList/>
  </main>
}

view Toolbar() {
  var is_reading_rules = false

  <div class="toolbar">
    if play.contest is some(contest) {
      <Tool
        label="Undo"
        icon={icons.undo_2}
        disabled={contest.round().last_choice() is none}
        on.click={play.undo()}
      />
      <Tool label="New sign" icon={icons.pencil} on.click={play.leave()}/>
      <Tool label="Share deal" icon={icons.link} on.click={address.copy_link(contest)}/>
    }
    <Tool label="Rules" icon={icons.book_open} on.click={@is_reading_rules = true}/>
    <Tool
      label="Sound"
      icon={if sound.is_on { icons.volume_2 } else { icons.volume_x }}
      aria-pressed={sound.is_on}
      on.click={sound.toggle()}
    />
  </div>
  if @is_reading_rules { <HouseRules on.close={@is_reading_rules = false}/> }
}

// A phone has room for only the icon.
view Tool(label: Str, icon: icons.Drawing, ...button) {
  <button class="ghost small" aria-label={label} ...>
    <Icon name={icon}/>
    <span class="tool-label">{label}</span>
  </button>
}
