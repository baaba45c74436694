// Why checking one ID at a time covers all the rules.
part of payments

proof fn no_problem_is_valid(all: [Field], payload: [u8]) {
  require all == payment_fields.fields_from(payload, 0),
    payment_fields.splits_exactly(payload),
    has_account(all)
  require every id in 0..100 { is_verdict_on(id, none, all, payload) }
  claim is_valid_payload(payload)

  prove every id in [0, 52, 53, 58, 59, 60] {
    any field in all { field.id == id }
  } by {
    unfold is_verdict_on(id, none, all, payload)
  }

  prove every j in 0..all.size {
    is_good(all[j]) and every i in 0..j { all[i].id != all[j].id }
  } by {
    unfold is_verdict_on(all[j].id, none, all, payload)
  }

  prove ends_in_checksum(all, payload) by { unfold is_verdict_on(63, none, all, payload) }
}
