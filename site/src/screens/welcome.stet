// The title page.
import ../art/rainbow { Orders }
import ../art/scene { Scene }
import ../rules/storm { Storm }
import ../state
import ../words/story { contest_rules }

pub view Welcome() {
  <main class="welcome">
    <hgroup>
      <p class="eyebrow">"The Valley Rainbow Company"</p>
      <h1>"While the Foreman’s Away"</h1>
    </hgroup>
    <div class="frame">
      <Scene
        storm={Storm { day: :tuesday, goose: true, kite: true, wedding: true, inspector: true }}
        orders={Orders { favors_payer: false, skimps: false, works_late: true }}
      />
    </div>
    <ol>
      <li>
        <b>"Run the crew"</b>
        "Somebody has to paint the rainbows. See out seven storms, and keep the ledger out of the red."
      </li>
      <li>
        <b>"Mind who’s watching"</b>
        "Iris, your deputy, is working out your reasons. She may decide that it’s the goose."
      </li>
      <li>
        <b>"Go to the seaside"</b>
        "Stage a few last lessons, and leave her in charge. She has promised to write."
      </li>
    </ol>
    <p class="contest"><b>"Win a brush"</b>{contest_rules}</p>
    if state.is_unreadable {
      <p class="unreadable" role="status">
        "Your saved game couldn’t be read, so you’ll have to start a new season."
      </p>
    }
    <button class="primary" on.click={state.start(none)}>"Start the season"</button>
  </main>
}
