import ./portions { Pricing }
import ./samples { landlord, tenant }
import ./units { SignedBushels }

fn sold(bushels: SignedBushels) -> Portion {
  Portion { seller_id: tenant, destination: :cash(Pricing { price: 4.0025, discount: 0 }), bushels }
}

const stored = Portion { seller_id: landlord, destination: :storage, bushels: 400 }

test "only a portion that changed is reversed and posted again" {
  expect further_lines([sold(600), stored], [sold(590), stored]) == [sold(-600), sold(590)]
  expect further_lines([sold(600), stored], [sold(600), stored]).is_empty()
}

test "a portion is never reversed twice" {
  corrected = [sold(600), sold(-600), sold(590)]
  expect further_lines(corrected, []) == [sold(-590)]
  expect further_lines(corrected, [sold(600)]) == [sold(-590), sold(600)]
}

type FewBushels = Int where 1 <= it <= 4

test "any run of corrections pays what the last alone would have" (weights: List<FewBushels>) {
  var recorded = List<Portion>()
  for weight in weights {
    wanted = sold(SignedBushels(weight))
    recorded.append(further_lines(recorded, [wanted]))
    expect recorded.sum(line => line.proceeds()) == wanted.proceeds()
  }
}

test "sold bushels join their seller's stored portion, so that an unchanged one gets no line" {
  var wanted: List<Portion> = [sold(600), Portion { ..stored, bushels: 50 }]
  keep_sold(edit wanted, landlord, 350)
  expect further_lines([sold(600), stored], wanted).is_empty()

  keep_sold(edit wanted, tenant, 5)
  expect wanted == [sold(600), stored, Portion { ..stored, seller_id: tenant, bushels: 5 }]
}
