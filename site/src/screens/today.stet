// Today's figures: the level, the room and the last dip.
import ../rules/outlook { Outlook }
import ../words { liters, relative }

pub view Today(ahead: Outlook) {
  live capacity = ahead.terms.capacity

  <dl class="today">
    <div>
      <dt>"In the cistern"</dt>
      <dd>{liters(ahead.level)}</dd>
      <dd>"{ahead.level * 100 / max(@capacity, 1)}% of {liters(@capacity)}"</dd>
    </div>
    <div>
      <dt>"Room today"</dt>
      <dd>{liters(@capacity - ahead.level)}</dd>
      <dd>
        if @capacity - ahead.level >= ahead.terms.load {
          "A load would fit"
        } else {
          "Less than a load"
        }
      </dd>
    </div>
    <div>
      <dt>"Last dip"</dt>
      <dd>{liters(ahead.last_dip.volume)}</dd>
      <dd>"Taken {relative(ahead.last_dip.date, ahead.today)}"</dd>
    </div>
  </dl>
}
