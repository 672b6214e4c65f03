// How rafts keep their size. A loud murmur comes from a beetle's own raft, and a faint one from
// further off. In a large raft a beetle edges away from the faint ones, which keeps rafts apart and
// pulls an overgrown one in two. In a small raft it heads toward them, and so small rafts join up.
import shading { Vec2, clamp }
import ./senses { Senses }

// Both fade over a few seconds. `own` comes to about half the number of beetles in the raft.
pub type Spacing { own: F32 = 40, others: Vec2 = Vec2.zero() }

const enough_company: F32 = 26

pub fn Spacing.new() -> Spacing { Spacing {} }

pub fn Spacing.listen(edit self, senses: Senses) {
  @own *= 0.97
  @others *= 0.97
  for tremor in senses.tremors {
    if tremor.cause != :murmur { continue }
    if tremor.strength < 0.5 { @others += tremor.toward } else { @own += 1 }
  }
}

pub fn Spacing.drift(self) -> Vec2 {
  @others * (clamp((enough_company - @own) / 8, -1, 1) * 0.025)
}
