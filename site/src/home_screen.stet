// The first screen lists every matter.
import icons { Icon }
import ../../src/account
import ../../src/matters { Notice }
import ./layout { Shell }

view HomeScreen() at "/" in Shell {
  live viewer = await Server.account.viewer()
  live notices = await Server.matters.list()

  <main class="flow">
    <header class="masthead">
      <hgroup>
        <h1>"Public hearings"</h1>
        <p>"Register to speak, see when your turn is likely to come, and follow along live."</p>
      </hgroup>
      if @viewer?.is_clerk == true {
        <a class="button primary" href="/new"><Icon name={icons.plus}/>"Post a matter"</a>
      }
    </header>
    if @notices.is_empty() { <p class="empty">"No hearings have been posted yet."</p> }
    for notice in @notices { <NoticeCard notice={notice}/> }
  </main>
}

view NoticeCard(notice: Notice) {
  <article class="card stack notice">
    <h3><a href="/matters/{notice.id}">{notice.details.title}</a></h3>
    <p class="muted">{notice.details.summary}</p>
  </article>
}
