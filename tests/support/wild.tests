// Draws settings and fleets at random, and reports that no real server would send.
import loadweights { Group, Report, Settings }
import random { Rng }

pub const servers: List<Text> = ["a", "b", "c", "d", "e"]

pub fn pick<T: Copy>(edit rng: Rng, choices: [T]) -> T { choices[rng.below(choices.size)] }

pub fn wild_settings(edit rng: Rng) -> Settings {
  Settings {
    total: pick(edit rng, [1, 3, 100, 10_000, 0xffff_ffff]),
    step_limit: pick(edit rng, [1, 7, 500, 0xffff_ffff]),
    step_percent: pick(edit rng, [1, 30, 100]),
    stale_after: 10s,
  }
}

pub fn random_groups(edit rng: Rng) -> List<Group> {
  count = rng.between(1, 4)
  List.filled_by(count, at => {
    reach = rng.between(1, servers.size)
    Group { name: "g{at}", reaches: rng.sample(servers, reach) }
  })
}

pub fn wild_report(edit rng: Rng, server: Str, now: Moment) -> Report {
  Report {
    server,
    ended_at: now,
    period: pick(edit rng, [1us, 10s, 10s, 10s, 100_000_000h]),
    requests: pick(edit rng, [0, 0, 1, 3000, 5000, Int.max_value()]),
    utilization: pick(edit rng, [0.0, 1e-300, 0.3, 0.6, 1.0, 1e6]),
  }
}
