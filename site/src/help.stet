// The rules, for a player.
import icons
import ./game { feed_cost, look_cost, miss_cost, most_peeks, peek_cost }
import ./opener { Opener }
import ./session

pub view HelpButton() {
  var is_open = false

  <Opener title="How to play" icon={icons.book_open} is_open={edit @is_open} class="help">
    <Rules/>
  </Opener>
}

view Rules() {
  <div class="rules">
    <p>
      "A machine hides a recipe of a few steps. One pass through them is a "<b>"turn"</b>
      ", and the machine keeps turning until a number comes round again, in a "<b>"loop"</b>"."
    </p>
    <ol>
      <li>
        <b>"Feed it"</b>
        " a number, for {feed_cost.with_noun("coin", "coins")}. You learn its loop and "
        "the turns it took. A loop is written from its smallest number, wherever it was entered."
      </li>
      <li>
        <b>"Build a recipe"</b>
        " from the steps on offer, each used at most once. Trying it is free. "
        "Start with the loops, where each number is exactly one turn from the next. "
        "The bench checks your recipe against every turn that you know."
      </li>
      <li>
        <b>"Peek"</b>
        " at a number's first turn, for {peek_cost} coins. You have {most_peeks} peeks."
      </li>
      <li>
        <b>"Look"</b>
        " inside a first turn, for {look_cost} coins and one of your peeks. Put a number that you've "
        "fed or found in a loop in Try it on, and choose any step but the last. You see what the "
        "number has become, but not which step did it. Another route can still win. "
        "On a Fiendish machine, look in the middle, after step 2, and work out each half by itself."
      </li>
      <li>
        <b>"Guess."</b>" You win if one turn of yours agrees with the machine's on all 10,000 "
        "numbers, even if its steps differ. A wrong guess costs {miss_cost} coins."
      </li>
    </ol>
    <p>
      "Numbers always have four digits. Leading zeros count, so 0012 reversed is 2100, and sums "
      "wrap round, so 9999 + 2 is 0001 and 0000 − 1 is 9999."
    </p>
    <p>
      "Coins never run out. Spend no more than par for three stars, or twice par for two. "
      "To challenge a friend, send them this page's address."
    </p>
    <h3>"This machine's steps"</h3>
    <dl>
      for step in session.tray { <div><dt>{step.title}</dt><dd>{step.meaning}</dd></div> }
    </dl>
  </div>
}
