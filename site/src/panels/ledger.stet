// Where all the algae has gone.
import fields { Fields }
import extra/data_table
import widgets/dialog { Dialog }
import ../life/names { name_of }
import ../life/plot { plots }
import ../life/shore { Shore }
import ../rules/turf { Turf }
import ../session
import ./words { milligrams }

// An owner is gone once it has been succeeded.
data Entry {
  number: Int,
  name: Text,
  is_gone: Bool,
  patches: Int,
  eaten: Int,
  poached: Int,
  evictions: Int,
}

Entry is Fields

data Totals { grown: Int, standing: Int, owners: Int = 0, wanderers: Int = 0 }

// A plot's owners are numbered upward, so this is today's or one that came before it.
spec fn has_lived(world: Shore, number: Int) -> Bool {
  0 <= number <= world.owners[number % plots.size].number
}

fn entries(world: Shore) -> List<Entry> {
  // Every owner that has ever lived has exactly one row, and nobody else has any.
  claim every number: Size {
    not has_lived(world, number) or result.any(row => row.number == number)
  }

  claim every row in result { has_lived(world, row.number) }
  claim every later in 0..result.size {
    every earlier in 0..later { result[earlier].number != result[later].number }
  }

  // A row has all that its owner ate.
  claim every row in result {
    row.eaten == world.rock.turf.eaten_by(:owner(row.number)) / 1000
  }

  // It has all that its owner poached too, which is never more than it ate.
  claim every row in result {
    row.poached == world.rock.turf.poached_by(row.number) / 1000 and 0 <= row.poached <= row.eaten
  }

  // Just those that have been succeeded are marked as gone, with no patches and their last count.
  claim every row in result {
    latest = world.owners[row.number % plots.size]
    if latest.number == row.number {
      not row.is_gone and row.evictions == latest.evictions
    } else {
      row.is_gone
        and row.patches == 0
        and world.gone_owners.get(row.number)?.evictions == row.evictions
    }
  }

  world.owners.map(limpet => entry_for(world, limpet.number, limpet.evictions))
    + world.gone_owners.map((number, gone) => entry_for(world, number, gone.evictions))
}

fn entry_for(world: Shore, number: Size, evictions: Size) -> Entry {
  Entry {
    number,
    name: name_of(number),
    is_gone: world.gone_owners.has(number),
    patches: world.rock.garden_size(number),
    eaten: milligrams(world.rock.turf.eaten_by(:owner(number))),
    poached: milligrams(world.rock.turf.poached_by(number)),
    evictions,
  }
}

// These count the animals that have gone, too.
fn totals(algae: Turf) -> Totals {
  var sums = Totals { grown: algae.grown, standing: algae.heights.sum() }
  for animal, amount in algae.eaten {
    match animal {
      :owner(_) => sums.owners += amount
      :wanderer(_) => sums.wanderers += amount
    }
  }

  sums
}

// The figures are those of the moment when it's opened, so the rows hold still to be read.
pub view Ledger(on.close) {
  var rows = entries(session.shore)
  var sums = totals(session.shore.rock.turf)
  live columns = [
    data_table.column("name", "Owner"),
    data_table.column("patches", "Patches", numeric: true),
    data_table.column("eaten", "Eaten (mg)", numeric: true),
    data_table.column("poached", "Poached (mg)", numeric: true),
    data_table.column("evictions", "Evictions", numeric: true),
  ]

  // The one page holds every row, where the usual one would stop at 25.
  var query = data_table.Query { page_size: @rows.size }
  live table = data_table.table(
    @rows,
    entry => entry.name,
    @columns,
    @query,
    default_sort: "-eaten",
    on.query: @query = value,
  )

  <Dialog aria-label="Ledger" class="ledger" on.close={on.close()}>
    <header class="row">
      <h2>"Who ate what"</h2>
      <button class="small end" on.click={on.close()}>"Done"</button>
    </header>
    <dl class="totals">
      <Total label="Grown so far" amount={@sums.grown}/>
      <Total label="Still standing" amount={@sums.standing}/>
      <Total label="Owners ate" amount={@sums.owners}/>
      <Total label="Wanderers ate" amount={@sums.wanderers}/>
    </dl>
    <data_table.Table table={@table} label="Owners" cards={false}>
      view cell(entry, field) {
        {@table.cell_text(entry, field)}
        if field == "name" and entry.is_gone { <span class="gone muted">" (gone)"</span> }
      }
    </data_table.Table>
  </Dialog>
}

// A total has every digit, so that a reader can check that they add up.
view Total(label: Str, amount: Int) {
  <div>
    <dt>{label}</dt><dd>"{milligrams(amount).with_commas()}.{(amount % 1000).zero_pad(3)} mg"</dd>
  </div>
}

test "the totals tell owners' meals from wanderers'" {
  var algae = Turf()
  for patch in 0..3 { algae.grow(patch, 700) }
  algae.stake(4, 0)
  _ = algae.scrape(:owner(4), 0)
  _ = algae.scrape(:wanderer(4), 1)
  expect totals(algae) == Totals { grown: 2100, standing: 1200, owners: 200, wanderers: 700 }
}
