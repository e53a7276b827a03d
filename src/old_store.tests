import ./fixtures { hasher }
import ./pair { Pair, any_pair }

test "a shop that's made from a State has its charts, stock and counts" (_seed: u8) {
  plain = any_pair().plain
  Pair { fast: shop_from(plain, hasher), plain: copy plain }.compare_all()
}
