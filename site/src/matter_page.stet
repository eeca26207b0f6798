// The heading and the links that all of a matter's screens share.
import router
import ../../src/matters { Notice }
import ./clock { ClockWarning }
import ./labels { HearingFacts }

// Each name is the last part of that screen's address.
table Section   | label: Str      | is_for_clerks: Bool {
  record        | "Record"        | false
  display       | "Room display"  | false
  desk          | "Clerk's desk"  | true
  registrations | "Registrations" | true
  settings      | "Settings"      | true
}

pub view MatterPage(notice: Notice, is_clerk: Bool, children: view()) {
  live screen = router.segments().get(2) else ""

  <title>{notice.details.title}</title>
  <main class="flow">
    <div class="stack masthead">
      <h1>{notice.details.title}</h1>
      if not notice.details.summary.is_blank() { <p>{notice.details.summary}</p> }
      <HearingFacts notice={notice}/>
    </div>
    <ClockWarning/>
    <nav class="sections" aria-label="This matter">
      <a href="/matters/{notice.id}" aria-current={if @screen == "" { "page" }}>
        "Speakers"
      </a>
      for section in Section.all if is_clerk or not section.is_for_clerks {
        <a
          href="/matters/{notice.id}/{section.name}"
          aria-current={if @screen == section.name { "page" }}
        >
          {section.label}
        </a>
      }
    </nav>
    children()
  </main>
}
