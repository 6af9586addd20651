// The top of the page: the title, the choice of machine and the score.
import icons { Icon }
import ./address { level_link, next_link, previous_link }
import ./help { HelpButton }
import ./landing { Landing }
import ./machine { Level }
import ./my_machines { MachinesButton }
import ./score { Score }

pub view Masthead() {
  <header class="masthead" id="masthead">
    <hgroup>
      <h1>"Where the Digits Settle"</h1>
      <p>
        "A machine repeats a secret recipe. Feed it numbers, see where they end up, and work the recipe out."
      </p>
    </hgroup>
    <div class="openers"><MachinesButton/><HelpButton/></div>
  </header>
  <Landing id="bar" class="bar">
    <nav class="levels" aria-label="Levels">
      for level in Level.all {
        <a href={level_link(level)} aria-current={if level == address.level { "true" }}>
          {level.title}
        </a>
      }
    </nav>
    <nav class="serials" aria-label="Machines">
      if address.level == :warm_up {
        <span class="muted">"Kaprekar's machine"</span>
      } else {
        <a class="button icon ghost" aria-label="Previous machine" href={previous_link()}>
          <Icon name={icons.chevron_left}/>
        </a>
        <span class="serial">"No. {address.serial}"</span>
        <a class="button icon ghost" aria-label="Following machine" href={next_link()}>
          <Icon name={icons.chevron_right}/>
        </a>
      }
    </nav>
    <Score/>
  </Landing>
}
