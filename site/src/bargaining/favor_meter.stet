// What the Queen would think of the draft.
import ../play
import ../rules/contract { Contract }
import ../rules/queen { Queen, favor }

pub view FavorMeter() {
  live her = play.parties.queen
  live won = play.favor_for(play.draft)

  <div class="favor mood-{@her.mood_at(@won).name}">
    <p>
      if play.is_envoy_back { "Over the whole marriage, your" } else { "Your" }
      " Queen would be "
      <b>{@her.mood_at(@won).name}</b>
    </p>
    <div class="track" aria-hidden="true">
      <div class="fill" style.width="{percent(@her, @won)}%"></div>
      <i style.left="{percent(@her, @her.least_acceptable())}%"></i>
      <i style.left="{percent(@her, @her.hope)}%"></i>
    </div>
    <small>
      "Favor {@won}. She is content at {@her.least_acceptable()}, and delighted at {@her.hope}."
    </small>
  </div>
}

fn percent(her: Queen, amount: Int) -> Int {
  amount * 100 / favor(her.stakes, Contract.all(:larkmoor))
}
