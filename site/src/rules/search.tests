import crc
import json
import random
import ./helpers { list_more_of_stand, loads, planned, scattered, stacked, stand }
import ./obstacles
import ./score
import ./steel { Bays, Length, Piece, Site, Trailer }

// A narrow search is quicker, and likelier to lose its last draft that can be finished.
type Breadth = Int where 0 <= it <= 1000

fn narrowly_planned(job: Job, breadth: Breadth, scope: Scope = :whole_job) -> Plan {
  var search = Search(job, scope: scope, breadth: breadth)
  search.finish()
}

// Each row has the pieces, the bays, and the trailers of a clean plan that's known for them.
test "a stand goes on few trailers, and planning it again finds nothing cheaper" {
  set_time_limit(3m)
  (count, bays, most) = each((160, 2, 12), (160, 1, 21), (600, 2, 45))
  var job = stand(count)
  job.site.bays = Bays(bays)
  plan = planned(job)
  expect plan.cost().carrying <= most and plan.job.pieces.all(piece => piece.place is not none)
  expect score.of_job(plan.job) == score.of_job(Job("Empty"))

  again = planned(plan.job)
  expect again.job == plan.job and not again.is_improvement()
}

// A stand of 160 pieces, with these trailers and then one of the usual kind.
fn stand_with(trailers: [Trailer]) -> Job {
  var job = stand(160)
  job.remove_trailer(1)
  for trailer in trailers { job.add_trailer(trailer) }
  job.add_trailer(Trailer {})
  job
}

fn lengthen(edit job: Job, index: Size, length: Length) {
  job.change_piece(index, "L{index + 1}", job.pieces[index].weight, length)
}

test "the only long trailer is saved for the long piece, wherever that comes" {
  var job = stand_with([Trailer { max_length: 18, across: 4 }])
  job.site.bays = each<Bays>(1, 2)
  lengthen(edit job, each<Size>(2, 90, 159), 17)
  expect planned(job).orders == []
}

test "the long trailer waits in a bay for most of the job, if that saves a special order" {
  var job = stand_with([Trailer { max_length: 18 }])
  for index in [0, 149] { lengthen(edit job, index, 17) }
  expect planned(job).orders == []
}

// The ten long pieces weigh 33,000 kg, so they need two long trailers.
test "long pieces ride together, and more bays don't cost more trailers" {
  var job = stand_with([Trailer { max_length: 18 }])
  job.site.bays = each<Bays>(2, 3, 4)
  for index in 10..160 by 16 { lengthen(edit job, index, 17) }
  cost = planned(job).cost()
  expect cost.special_orders == 1 and cost.carrying <= 12
}

test "a job with nothing to load is left as it is" {
  expect not planned(stacked(0, [])).is_improvement()
}

test "a job of unlike trailers gets a clean plan, and the same one in steps of any size" (
  seed: u32,
  bays: Bays,
  breadth: Breadth,
) {
  set_time_limit(3m)
  job = scattered(seed, bays)
  var search = Search(job, breadth: breadth)
  search.advance(7)
  plan = search.finish()
  expect score.of_job(plan.job) == score.of_job(Job("Empty"))
    and plan.job == narrowly_planned(job, breadth).job
}

test "no trailer is added for a load that one of the job's empty ones would take" (
  seed: u32,
  bays: Bays,
) {
  set_time_limit(3m)
  start = scattered(seed, bays)
  job = narrowly_planned(start, 1000).job
  for added, _ in job.trailers {
    if start.trailers.has(added) { continue }
    for number, limits in job.trailers {
      if job.pieces.any(piece => piece.is_on(number)) { continue }
      var instead = copy job
      instead.change_trailer(added, limits)
      expect score.of_job(instead).over_limits > 0
    }
  }
}

// What a job had before it kept track of its special orders.
data Loaded is json.Json {
  name: Text,
  site: Site,
  pieces: List<Piece>,
  trailers: Map<Int, Trailer>,
}

// The checksum is of the plans from before "Only unloaded pieces", which mustn't change them.
test "whole jobs get the plans that they always have" {
  set_time_limit(3m)
  var jobs: List<Job> = [planned(stand(160)).job]
  for seed in 0..12 {
    jobs.push(narrowly_planned(scattered(u32(seed), Bays(1 + seed % 4)), 1000).job)
  }

  loaded = jobs.map(job => Loaded {
    name: job.name,
    site: job.site,
    pieces: job.pieces,
    trailers: job.trailers,
  })

  expect crc.crc32(0, json.encode(loaded)) == 1_407_475_687
}

// The second batch is like the first, so it should take 11 trailers too.
test "a stand's second batch goes on few trailers, and the first stays where it was" {
  set_time_limit(3m)
  first = planned(stand(160), scope: :only_unloaded)
  expect first.job == planned(stand(160)).job and first.cost().carrying == 11

  var job = copy first.job
  list_more_of_stand(edit job, 160)
  second = planned(job, scope: :only_unloaded)
  expect second.job.pieces[..160] == first.job.pieces
  expect second.job.pieces[160..].all(piece => piece.place is some(place) and place.trailer > 11)
  expect second.cost() == Cost { carrying: 22, added: 11 } and second.count_kept() == 11
}

test "with nothing loaded, keeping the loaded trailers makes no difference" (
  seed: u32,
  bays: Bays,
  breadth: Breadth,
) {
  set_time_limit(3m)
  var job = scattered(seed, bays)
  job.unload_all()
  plan = narrowly_planned(job, breadth, scope: :only_unloaded)
  expect plan.job == narrowly_planned(job, breadth).job and plan.count_kept() == 0
}

// Their pieces come between those of the kept trailers, and had a clean plan before.
test "loads that are taken out of a clean plan are planned around the rest" (
  seed: u32,
  bays: Bays,
  breadth: Breadth,
) {
  set_time_limit(3m)
  var job = narrowly_planned(scattered(seed, bays), 100).job, rng = random.new(seed)
  for number in job.trailer_numbers() {
    if rng.below(2) == 0 { continue }
    limits = copy job.trailers[number]
    job.remove_trailer(number)
    if rng.below(2) == 0 { job.add_trailer(limits) }
  }

  expect obstacles.find(job) is none | some(:all_loaded | :none_can_be_carried)
  after = narrowly_planned(job, breadth, scope: :only_unloaded).job
  expect score.of_job(after) == score.of_job(Job("Empty"))
  for index, piece in job.pieces {
    if after.pieces[index] == piece { continue }
    expect piece.place is none
      and after.pieces[index].place is some(place)
      and job.pieces.all(other => not other.is_on(place.trailer))
  }
}
