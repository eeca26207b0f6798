// The heading and the links that all of a matter's screens share.
import router
import ../../src/matters { Notice }
import ./labels { HearingFacts }

pub view MatterPage(notice: Notice, is_clerk: Bool, children: view()) {
  live screen = router.segments().get(2) else ""

  <title>{notice.details.title}</title>
  <main class="flow">
    <div class="stack masthead">
      <h1>{notice.details.title}</h1>
      if not notice.details.summary.is_blank() { <p>{notice.details.summary}</p> }
      <HearingFacts sitting={notice.sitting}/>
    </div>
    <nav class="sections" aria-label="This matter">
      <a href="/matters/{notice.id}" aria-current={if @screen == "" { "page" }}>
        "Speakers"
      </a>
      if is_clerk {
        <a href="/matters/{notice.id}/desk" aria-current={if @screen == "desk" { "page" }}>
          "Clerk's desk"
        </a>
      }
    </nav>
    children()
  </main>
}
