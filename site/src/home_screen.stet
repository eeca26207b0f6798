// The first screen lists every matter, and explains how the lists work.
import icons { Icon }
import ../../src/account
import ../../src/matters { Listing }
import ../../src/registration
import ./clock { ClockWarning }
import ./labels { HearingFacts, InRecess, PositionLabel }
import ./layout { Shell }

view HomeScreen() at "/" in Shell {
  live viewer = await Server.account.viewer()
  live listings = await Server.matters.list()
  live my_matters = await Server.registration.my_matters()

  <main class="flow">
    <header class="masthead">
      <hgroup>
        <h1>"Public hearings"</h1>
        <p>"Register to speak, see when your turn is likely to come, and follow along live."</p>
      </hgroup>
      if @viewer?.is_clerk == true {
        <a class="button primary" href="/new"><Icon name={icons.plus}/>"Post a matter"</a>
      }
    </header>
    <ClockWarning/>
    <div class="with-aside">
      <div class="stack">
        if @listings.is_empty() { <p class="empty">"No hearings have been posted yet."</p> }
        for listing in @listings key listing.notice.id {
          <ListingCard listing={listing} is_mine={@my_matters.has(listing.notice.id)}/>
        }
      </div>
      <HowItWorks/>
    </div>
  </main>
}

view ListingCard(listing: Listing, is_mine: Bool) {
  live details = listing.notice.details
  live registered = listing.turnout.sum(side => side.residents)

  <article class="card stack notice">
    <div class="row">
      <h2><a href="/matters/{listing.notice.id}">{@details.title}</a></h2>
      if is_mine { <span class="badge end">"You're registered"</span> }
    </div>
    if not @details.summary.is_blank() { <p>{@details.summary}</p> }
    <HearingFacts notice={listing.notice}/>
    if listing.notice.recesses.current is some(recess) { <InRecess recess={recess}/> }
    <p class="facts turnout">
      if @registered == 0 {
        <span>"Nobody has registered."</span>
      } else {
        for side in listing.turnout {
          <span><PositionLabel position={side.position}/><b>{side.residents}</b></span>
        }
        <span class="end">"{listing.heard} of {@registered} heard"</span>
      }
    </p>
  </article>
}

view HowItWorks() {
  <aside class="how">
    <h2><Icon name={icons.repeat}/>"Every side takes turns"</h2>
    <p>
      "For, against and neutral rotate. No side speaks twice running while another has someone waiting."
    </p>
    <h2><Icon name={icons.handshake}/>"Pool your minutes"</h2>
    <p>
      "Give your time to a spokesperson who shares your view. You can take it back until they start speaking."
    </p>
    <h2><Icon name={icons.calendar_check}/>"Keep your place"</h2>
    <p>
      "If time runs out, you're carried over to the next hearing, ahead of newcomers on your side."
    </p>
  </aside>
}
