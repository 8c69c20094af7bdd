import ./models
import ./ride { Ride }
import ./samples { aimed, garden_wall, signed_garden_wall }

fn Workshop.ride(edit self, number: Int, degrees: Int, release: Ticks) {
  model = @models[number].model()
  @bend(number, aimed(degrees))
  @record(number, aimed(degrees), Run.of(model, Ride.down(model, aimed(degrees)), release))
}

test "a new title changes no score, and a higher wall spills the rides that it's in the way of" {
  var workshop = Workshop()
  number = workshop.add(:unsigned(garden_wall()))
  workshop.ride(number, 21, 49)
  workshop.sign(number, 49)
  expect not workshop.models[number].can_be_signed() and workshop.models[number].signed() is none
  workshop.ride(number, 21, 50)
  expect workshop.models[number].can_be_signed()
  workshop.ride(number, 50, 210)
  workshop.redesign(number, Design { ..garden_wall(), title: "Orchard Wall" })
  expect workshop.models[number].notebook.best_tea() == 210
  workshop.redesign(number, garden_wall(height: 22))
  kept = workshop.models[number]
  expect kept.notebook.attempts().map(it => (it.number, it.tea)) == [(1, 50), (2, none)]
  expect kept.notebook.best_tea() == 50 and kept.can_be_signed()
  expect Ride.down(kept.model(), kept.notebook.draft).mishap == :hit_wall
  expect kept.notebook.draft == aimed(50)
}

test "the best run signs the model, which then never changes" {
  var workshop = Workshop()
  number = workshop.add(:unsigned(garden_wall()))
  for (degrees, release) in [(50, 210), (50, 204), (21, 50)] {
    workshop.ride(number, degrees, release)
  }

  workshop.sign(number, 210)
  workshop.ride(number, 55, 230)
  workshop.sign(number, 230)
  workshop.redesign(number, garden_wall(height: 22))
  kept = workshop.models[number]
  expect kept.signed() == signed_garden_wall() and kept.notebook.best_tea() == 230
  expect kept.notebook.attempts().size == 3
}

test "a run from before the model was changed isn't recorded" {
  var workshop = Workshop()
  number = workshop.add(:unsigned(garden_wall(height: 22)))
  model = garden_wall().model()
  workshop.record(number, aimed(50), Run.of(model, Ride.down(model, aimed(50)), 210))
  expect workshop.models[number].notebook.attempts() == []
}

test "a thirteenth model is refused, but one that's already kept still opens" {
  var workshop = Workshop()
  for _ in 0..12 { _ = workshop.add(:unsigned(garden_wall())) }
  expect workshop.add(:unsigned(garden_wall())) fails Full {}
  expect workshop.receive(signed_garden_wall()) fails Full {}
  workshop.remove(5)
  for _ in 0..2 { expect workshop.receive(signed_garden_wall()) == 13 }
  expect workshop.models.keys() == [1, 2, 3, 4, 6, 7, 8, 9, 10, 11, 12, 13]
}

type Job = copy_shelf(u8) | copy_kept | receive | ride(u8, i8) | raise(i8) | sign | remove

test "after any work, the workshop reads back the same, and each score is its model's" (
  jobs: List<(u8, Job)>,
) {
  set_time_limit(120s)
  var workshop = Workshop()
  _ = workshop.add(:unsigned(garden_wall()))
  for (which, job) in jobs {
    number = workshop.models.keys().get(Int(which) % max(workshop.models.size, 1)) else break
    workshop.do(number, job) catch Full {} { continue }
  }

  expect json.try_decode<Workshop>(json.encode(workshop)) == workshop
  for _, kept in workshop.models {
    model = kept.model()
    for it in kept.notebook.attempts() {
      expect it.tea == Run.of(model, Ride.down(model, it.ramp), it.release).tea()
    }
  }
}

fn Workshop.do(edit self, number: Int, job: Job) {
  var design = @models[number].design()
  match job {
    :copy_shelf(index) => _ = @add(:unsigned(Design.of(models.all[Int(index) % 8])))
    :copy_kept => _ = @add(:unsigned(design))
    :receive => _ = @receive(signed_garden_wall())
    :ride(steeper, off) => {
      (model, degrees) = (design.model(), 30 + Int(steeper) % 30)
      level = Ride.of_friend(model).ticks() - Ride.down(model, aimed(degrees)).ticks()
      @ride(number, degrees, max(level + Int(off) / 4, 0))
    }
    :raise(up) => {
      design.plan.shift(:terrace, :whole, 0, up)
      @redesign(number, design)
    }
    :sign => @sign(number, @models[number].notebook.best_tea())
    :remove => @remove(number)
  }
}
