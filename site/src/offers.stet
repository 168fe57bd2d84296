// The desk's offer of one letter to each body that it says to ask, try or chase about several
// things.
import icons { Icon }
import time
import ../../src/desk { Case }
import ../../src/records { BodyId, ThingId }
import ./dates
import ./packing { packed }
import ./step_list { is_overdue }

// `ticked` has the things that start ticked.
data Offer { key body: BodyId, name: Text, count: Int = 0, ticked: List<ThingId> = [] }

fn offers_for(cases: [Case], today: time.Date) -> List<Offer> {
  var by_body = Map<BodyId, Offer>()
  for case in cases {
    for step in case.steps {
      is_due = match step.purpose {
        :break_circle | :settle_claims => continue  // These keep their own drafts.
        :follow_referral(_) | :try_likely(_) => true
        :chase(wait) => is_overdue(wait, today)
      }

      for body in step.to {
        edit offer = by_body.get_or_insert(body.id, Offer { body: body.id, name: body.name })
        offer.count += 1
        if is_due { offer.ticked.push(case.id) }
      }
    }
  }

  by_body.values().filter(offer => offer.count >= 2).sorted_by(offer => -offer.count)
}

fn Offer.link(self) -> Href? {
  ticks = packed(@ticked).map(value => "&tick={value}").join("")
  Href.on_this_site("/letters/new?to={Int(@body)}{ticks}")
}

pub view Offers(cases: List<Case>) {
  live offers = offers_for(cases, dates.today)

  if @offers.is_empty() { return }
  <section id="offers" class="no-print">
    <hgroup>
      <h2>"One letter each"</h2>
      <p>"These bodies can be asked about several things at once."</p>
    </hgroup>
    <ul class="list">
      for offer in @offers {
        early = offer.count - offer.ticked.size
        <li>
          <div>
            {offer.name}
            <small>
              "{offer.count} things"
              if early > 0 {
                ", of which {early.with_noun("wait isn't", "waits aren't")} overdue"
              }
            </small>
          </div>
          <a class="button" href={offer.link()} aria-label="Write one letter to {offer.name}">
            <Icon name={icons.mail}/>"Write one letter"
          </a>
        </li>
      }
    </ul>
  </section>
}
