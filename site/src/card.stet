// The card for the beetle that's being followed. Its chart plots hunger against place, where the
// slow circulation shows as a loop.
import icons { Icon }
import ./diary { Diary, Entry }
import ./larder { largest_reserve }

fn x_of(entry: Entry) -> Int { 10 + (100 - entry.depth) * 18 / 10 }
fn y_of(entry: Entry) -> Int { 110 - entry.hunger }

pub view Card(diary: Diary, on.close) {
  path = diary.entries.map(entry => "{x_of(entry)},{y_of(entry)}").join(" ")

  <aside class="panel follow-card" aria-label="The beetle that you're following">
    <header>
      <h2>"Beetle {diary.beetle + 1}"</h2>
      <button class="ghost icon small" aria-label="Stop following" on.click={on.close()}>
        <Icon name={icons.x}/>
      </button>
    </header>
    <p class="doing">{diary.doing.label}</p>
    <p class="muted">"{diary.now.hunger}% hungry, feels {diary.now.depth}% of the way in"</p>
    <p class="muted reserve">"Holds {diary.now.reserve} of {largest_reserve}"</p>
    <svg
      viewBox="0 0 200 134"
      role="img"
      aria-label="Its hunger and its place over the last few minutes"
    >
      <rect x="4" y="4" width="192" height="112" rx="6"/>
      <text x="9" y="18">"starving"</text>
      <text x="191" y="111" text-anchor="end">"full"</text>
      <text x="4" y="130">"middle"</text>
      <text x="196" y="130" text-anchor="end">"rim"</text>
      <polyline points="{path} {x_of(diary.now)},{y_of(diary.now)}"/>
      <circle cx={x_of(diary.now)} cy={y_of(diary.now)} r="3.5"/>
    </svg>
  </aside>
}
