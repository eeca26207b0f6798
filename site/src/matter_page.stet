// The heading that all of a matter's screens share.
import ../../src/matters { Notice }
import ./labels { HearingFacts }

pub view MatterPage(notice: Notice, children: view()) {
  <title>{notice.details.title}</title>
  <main class="flow">
    <div class="stack masthead">
      <h1>{notice.details.title}</h1>
      if not notice.details.summary.is_blank() { <p>{notice.details.summary}</p> }
      <HearingFacts sitting={notice.sitting}/>
    </div>
    children()
  </main>
}
