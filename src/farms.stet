// A farm says how its crop is divided between a tenant and any landlords. That never changes, so
// that an old load can be corrected on the terms that it came in under. A new lease is a new farm.
import error
import format
import json { Json }
import sql { Row }
import server/db { Page, Tx }
import server/http { Created }
import server/row
import server/verbs { Verbs }
import ./access { Bearer, Manager, Staff }
import ./api { Added, Name, Paging }
import ./rules/units { Percent, whole }
import ./sellers

pub fn add_routes(edit router: http.Router<Bearer>) {
  router.query("GET /farms", list_farms)
  router.query("GET /farms/:id", show_farm)
  router.change("POST /farms", add_farm)
  router.change("POST /farms/:id/retire", retire_farm)
}

data Farm is Json, Row { id: Int, name: Text, tenant_id: Int, is_retired: Bool }

fn list_farms(staff: Staff, edit tx: Tx, paging: Paging) -> Page<Farm> {
  tx.page<Farm>(staff.farms(), "id", paging.page())
}

type SharePercent = Percent where it > 0
data Share is Json, Row { seller_id: Int, percent: SharePercent }
data FarmView is Json { farm: format.Flat<Farm>, shares: List<Share> }

fn show_farm(staff: Staff, edit tx: Tx, id: Int) -> FarmView {
  FarmView {
    farm: format.Flat(error.found(tx.find<Farm>(staff.farms(), id))),
    shares: tx.all<Share>("select * from {staff.shares()} where farm_id = {id} order by seller_id"),
  }
}

type Landlords = List<Share> where it.size <= 100
data NewFarm is Json { name: Name, tenant_id: Int, landlords: Landlords = [] }

// The tenant has whatever the landlords don't.
fn NewFarm.shares(self) -> List<Share> {
  percent = SharePercent.of(whole - @landlords.sum(landlord => landlord.percent))
    else fail error.bad_request("The landlords' shares have to add up to less than 100.")
  shares = [Share { seller_id: @tenant_id, percent }] + @landlords
  if Set.of(shares.map(share => share.seller_id)).size < shares.size {
    fail error.bad_request("A seller can have only one share of a farm.")
  }

  shares
}

fn add_farm(manager: Manager, edit tx: Tx, new: NewFarm) -> Created<Added> {
  shares = new.shares()
  for share in shares { sellers.check_exists(edit tx, manager, share.seller_id) }

  farm = row.required(tx.execute_one<Added>("""
    insert into {manager.farms()} (name, tenant_id) values ({new.name}, {new.tenant_id})
    returning *
    """))
  for share in shares {
    tx.execute("""
      insert into {manager.shares()} (farm_id, seller_id, percent)
      values ({farm.id}, {share.seller_id}, {share.percent})
      """)
  }

  Created(farm)
}

// A retired farm takes no new loads.
fn retire_farm(manager: Manager, edit tx: Tx, id: Int) {
  tx.must_change("update {manager.farms()} set is_retired = true where id = {id}")
}

fn unknown_farm() -> error.Error {
  error.new(422, "There's no such farm.", code: "unknown_farm")
}

// Refuses a request whose body names a farm that doesn't exist. A retired one passes.
pub fn check_exists(edit tx: Tx, staff: Staff, id: Int) {
  if tx.find<Farm>(staff.farms(), id) is none { fail unknown_farm() }
}

pub fn check_takes_loads(edit tx: Tx, staff: Staff, id: Int) {
  farm = tx.find<Farm>(staff.farms(), id) else fail unknown_farm()
  if farm.is_retired {
    fail error.conflict("That farm takes no new loads.", code: "farm_retired")
  }
}
