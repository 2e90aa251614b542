import ./board { Board }
import ./keyboard
import ./menu { Menu, PauseBanner, StartBanner }
import ./panel { Panel }
import ./play
import ./rules/game { Game }
import ./rules/keeper
import ./taps
import ./verdict { Verdict }

// Every swing that's asked for, and every drop, is the player's or else the automatic keeper's.
claim never uses Game.ask_to_swing except [play.ask_to_swing, keeper.play_tick]
claim never uses Game.drop_boat except [play.follow_and_drop, keeper.play_tick]

// The automatic keeper takes nothing back.
claim never uses Game.take_back except [play.take_back]

view Page() {
  <main
    class="dark"
    id="top"
    on.keydown={keyboard.press(event)}
    on.pointerup={taps.release(event)}
    on.pointercancel={taps.forget(event)}
  >
    <h1>"The City " <span>"and Its Reflection"</span></h1>
    <Board>
      if play.phase == :choosing { <StartBanner/> }
      if play.phase == :paused { <PauseBanner/> }
    </Board>
    <section class="desk">
      if play.phase == :choosing { <Menu/> } else { <Panel/> }
    </section>
    if play.phase == :finished { <Verdict/> }
  </main>
}

// On a phone the menu is below the board, which may have been scrolled out of sight.
task show_board {
  run while play.phase == :playing

  Window.scroll_to("top")
}
