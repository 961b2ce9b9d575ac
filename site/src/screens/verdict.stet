// The answer that the owner came for: when the next tanker should come.
import ../drawing/section { Section }
import ../rules/outlook { Outlook }
import ../store
import ../words { spelled_out }
import ./headline { Headline }
import ./today { Today }
import ./warning_list { WarningList }

pub view Verdict(ahead: Outlook) {
  <section class="panel verdict">
    <div class="stack">
      <p class="eyebrow">"{store.book.house.name} · {spelled_out(ahead.today)}"</p>
      <Headline ahead={ahead}/>
      <WarningList ahead={ahead}/>
      <Today ahead={ahead}/>
    </div>
    <Section house={store.book.house} level={ahead.level}/>
  </section>
}
