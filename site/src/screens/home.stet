// The homecoming: the prize, how the deputy did, what misled her, and her five rainbows.
import ../art/crayon { Drawing }
import ../parts/award { Award }
import ../parts/chips { Entries }
import ../parts/letter { Correspondence }
import ../parts/tries { Tries }
import ../rules/almanac { vacation_length }
import ../rules/game { Game }
import ../rules/review { Review, is_asked }
import ../state
import ../words/homecoming { confession, headline, state_of_affairs }

pub view Home(game: Game) {
  review = Review.of(game)

  <Award game={game}/>
  <hgroup>
    <p class="eyebrow">"Home again"</p>
    <h2 class="headline">{headline(review)}</h2>
    <p class="affairs">{state_of_affairs(review)}</p>
  </hgroup>
  <div class="gallery">
    for letter in 0..vacation_length { <Drawing game={game} letter={letter}/> }
  </div>
  <div class="findings">
    <Figures review={review}/>
    <section class="sheet coincidences">
      <h3>"Did you notice?"</h3>
      for it in game.almanac.coincidences { <p>{confession(it, is_asked(game, it.trivia))}</p> }
    </section>
  </div>
  <div class="again">
    <button on.click={state.play(:rewind)}>"Go back and try other lessons"</button>
    <button class="primary" on.click={await state.start_over()}>"Play another season"</button>
  </div>
  <Tries game={game}/>
  <Correspondence game={game} newest={vacation_length - 1}/>
}

view Figures(review: Review) {
  <section class="sheet">
    <h3>"Her {review.decisions} decisions"</h3>
    <dl>
      <dt>"Those that you let stand"</dt>
      <dd>{review.upheld}</dd>
      <dt>"Those for which she consulted the goose, a kite or the calendar"</dt>
      <dd>{review.resting_on_trivia}</dd>
    </dl>
    <p class="changes">"What they did to the ledger"<Entries entries={review.changes}/></p>
  </section>
}
