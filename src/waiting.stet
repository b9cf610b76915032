// Correcting one load never moves another, so room that it frees on a contract can leave others
// waiting. This shows the office which, and a correction with just a reason then moves one.
import server/db { Page, Tx }
import server/http
import server/verbs { Verbs }
import ./access { Bearer, Staff }
import ./api { BySeller, Paging }
import ./contracts { seen_by_loads }
import ./loads { Load }

pub fn add_routes(edit router: http.Router<Bearer>) {
  router.query("GET /waiting-loads", list_waiting_loads)
}

// A portion is where a seller's corn is now, once its reversals are counted. Sold bushels have left
// storage, and where they went is the sale's business.
fn list_waiting_loads(staff: Staff, edit tx: Tx, filter: BySeller, paging: Paging) -> Page<Load> {
  waiting = staff.user.loads().where("""
    exists (
      select 1 from (
        select line.seller_id, line.contract_id from {staff.lines()}
        where line.load_id = load.id and (line.storage_sale_id is null or line.kind = 'storage')
          and line.seller_id = coalesce({filter.seller_id}, line.seller_id)
        group by line.seller_id, line.contract_id having sum(line.bushels) > 0
      ) portion
      join {seen_by_loads(staff)} passed on passed.seller_id = portion.seller_id
      where passed.load_id = load.id and passed.remaining > 0
        and load.delivered_on between passed.opens_on and passed.deadline
        and (portion.contract_id is null or (passed.deadline, passed.id) < (
          select filled.deadline, filled.id from {seen_by_loads(staff)} filled
          where filled.load_id = load.id and filled.id = portion.contract_id)))
    """)
  tx.page<Load>(waiting, "id", paging.page())
}
