fn run_until_tide(edit shore: Shore, number: Int) {
  while shore.rock.water.tide.number < number { shore.step() }
}

test "left alone, every owner eats at each tide and is home whenever its scar is dry" {
  var shore = Shore()
  for tide in 0..6 {
    before = copy shore.rock.turf
    while shore.rock.water.tide.number == tide {
      shore.step()
      for limpet in shore.owners {
        expect limpet.outing.is_home() or shore.rock.water.lasts(limpet.outing.home.patch()) > 0
        expect limpet.body.distance_to(limpet.body.last_pose.at) < 0.102
      }
    }

    for limpet in shore.owners {
      expect shore.rock.turf.eaten_by(:owner(limpet.number))
        > before.eaten_by(:owner(limpet.number))
    }
  }
}

test "at low water, each owner has turned to fit its scar" {
  var shore = Shore()
  run_until_tide(edit shore, 1)
  for limpet in shore.owners {
    expect limpet.body.at() == limpet.scar.at
    expect limpet.body.pose.heading.dot(limpet.scar.heading) > 0.999
  }
}

test "a splash keeps an owner out for about 15 seconds longer" {
  var plain = Shore()
  for _ in 0..700 { plain.step() }
  var splashed = copy plain
  splashed.splash(splashed.owners[7].plot().center)

  while plain.owners[7].activity != :resting { plain.step() }
  while splashed.owners[7].activity != :resting { splashed.step() }
  expect 260 <= splashed.rock.water.now - plain.rock.water.now <= 340
}
