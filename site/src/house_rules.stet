import widgets/dialog { Dialog }

pub view HouseRules(on.close) {
  <Dialog aria-label="House rules" class="house-rules" on.close={on.close()}>
    // Otherwise the button takes the focus, and a phone opens the rules at their end.
    <h2 tabindex="-1" autofocus>"House rules"</h2>
    <ol>
      <li>
        <b>"Your words hide in the sign. "</b>
        "Read it from left to right and line by line, skipping any letters you like."
      </li>
      <li>
        <b>"Each way to spell a word is a route. "</b>
        "VAN has two here, since either A will do."
        <span class="example" role="img" aria-label="NO VACANCY, with V, the first A and N marked">
          "NO " <mark>"VA"</mark> "CA" <mark>"N"</mark> "CY"
        </span>
        <span class="example" role="img" aria-label="NO VACANCY, with V, the second A and N marked">
          "NO " <mark>"V"</mark> "AC" <mark>"AN"</mark> "CY"
        </span>
      </li>
      <li>
        <b>"On your turn, cut one circuit. "</b>
        "Every letter with its number goes dark, for both of you. You can't pass."
      </li>
      <li>
        <b>"The last player with a readable word wins. "</b>
        "A word is out when it has no routes left. If both last words go together, it's a draw."
      </li>
    </ol>
    <p>
      <b>"A match is four games, "</b>
      "since Pink goes first and has the edge. You play two deals, each from both sides. Player 1, "
      "which is you against a rival, is Pink in games 1 and 4. More wins takes the match, and a "
      "drawn game counts for neither. If wins are level, add up the words that each of you still "
      "had lit in the games that you won, and more takes it. If those are level too, it's drawn."
    </p>
    <p>
      <b>"You may deal again "</b>
      "at a game's start, until you or a friend makes a cut. A rival's opening cut doesn't count. "
      "A match keeps its score, but allows it only in games 1 and 3, whose deals are then repeated."
    </p>
    <p>"Point at a circuit, or tap it once, to see what cutting it would cost each side."</p>
    <p>"If you leave a game, your browser's Back returns to it."</p>
    <footer><button class="primary" on.click={on.close()}>"Got it"</button></footer>
  </Dialog>
}
