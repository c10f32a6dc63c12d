// Agents decide what to deduct for each item that came back damaged.
import format
import json { Json }
import sql { Row }
import server/db { Page }
import server/http { SignedIn }
import server/verbs { Verbs }
import ./access { Paging }
import ./purchases { ItemView }

pub fn add_routes(edit router: http.Router<Text>) { router.read("GET /assessments", list) }

data DamagedItem is Json, Row { item: format.Flat<ItemView>, arrival_id: Int, damage: Text? }

fn list(_: SignedIn<Text>, paging: Paging) -> Page<DamagedItem> {
  rows: sql.Rows<DamagedItem> = """
    select item.*, arrival.id as arrival_id, arrival.damage
    from {access.items()} join {access.arrivals()} on arrival.item_id = item.id
    where item.status = 'damaged'
    """
  db.page<DamagedItem>(rows, "arrival_id", paging.page())
}
