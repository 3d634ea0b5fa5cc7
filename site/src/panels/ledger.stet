// Where all the algae has gone.
import fields { Fields }
import extra/data_table
import widgets/dialog { Dialog }
import ../life/names { name_of }
import ../life/shore { Shore }
import ../rules/turf { Turf }
import ../session
import ./words { milligrams }

data Entry { name: Text, patches: Int, eaten: Int, evictions: Int }
Entry is Fields

data Totals { grown: Int, standing: Int, owners: Int = 0, wanderers: Int = 0 }

fn entries(world: Shore) -> List<Entry> {
  world.owners.map(limpet => Entry {
    name: name_of(limpet.number),
    patches: world.rock.garden_size(limpet.number),
    eaten: milligrams(world.rock.turf.eaten_by(:owner(limpet.number))),
    evictions: limpet.evictions,
  })
}

// These count the animals that have gone, too.
fn totals(algae: Turf) -> Totals {
  var sums = Totals { grown: algae.grown, standing: algae.heights.sum() }
  for animal, amount in algae.eaten {
    match animal {
      :owner(_) => sums.owners += amount
      :wanderer(_) => sums.wanderers += amount
    }
  }

  sums
}

// The figures are those of the moment when it's opened, so the rows hold still to be read.
pub view Ledger(on.close) {
  var rows = entries(session.shore)
  var sums = totals(session.shore.rock.turf)
  live columns = [
    data_table.column("name", "Owner"),
    data_table.column("patches", "Patches", numeric: true),
    data_table.column("eaten", "Eaten (mg)", numeric: true),
    data_table.column("evictions", "Evictions", numeric: true),
  ]
  live table = data_table.table(@rows, entry => entry.name, @columns, default_sort: "-eaten")

  <Dialog aria-label="Ledger" class="ledger" on.close={on.close()}>
    <header class="row">
      <h2>"Who ate what"</h2>
      <button class="small end" on.click={on.close()}>"Done"</button>
    </header>
    <dl class="totals">
      <Total label="Grown so far" amount={@sums.grown}/>
      <Total label="Still standing" amount={@sums.standing}/>
      <Total label="Owners ate" amount={@sums.owners}/>
      <Total label="Wanderers ate" amount={@sums.wanderers}/>
    </dl>
    <data_table.Table table={@table} label="Owners" cards={false}/>
  </Dialog>
}

// A total has every digit, so that a reader can check that they add up.
view Total(label: Str, amount: Int) {
  <div>
    <dt>{label}</dt><dd>"{milligrams(amount).with_commas()}.{(amount % 1000).zero_pad(3)} mg"</dd>
  </div>
}

test "the totals tell owners' meals from wanderers'" {
  var algae = Turf()
  for patch in 0..3 { algae.grow(patch, 700) }
  algae.stake(4, 0)
  _ = algae.scrape(:owner(4), 0)
  _ = algae.scrape(:wanderer(4), 1)
  expect totals(algae) == Totals { grown: 2100, standing: 1200, owners: 200, wanderers: 700 }
}
