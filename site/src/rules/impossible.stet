// A panic that's proved never to happen: each caller has to show that it can't get to its call.
pub fn impossible(why: Literal) -> never {
  proved require false

  panic(why)
}
