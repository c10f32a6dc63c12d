// Why each decision keeps the claims of a Chain. Only the prover reads these.
part of chain

proof fn reversible_is_within_goods(items: [Item], payments: [Payment]) {
  require every position, item in items { extra_fits(item, net_extra(position, payments)) }
  claim 0 <= reversible(items, payments) <= most_to_pay(items)
}
