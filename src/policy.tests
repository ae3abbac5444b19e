import ./fixtures { policy_of }

test "the last rule that covers a file says who owns it" {
  policy =
    policy_of("owner us src docs\nowner client src/billing *.pem\nowner us src/billing/money.h")
  expect policy.owner_of(each("src/a.c", "docs/x/y.md", "src/billing/money.h")) == "us"
  expect policy.owner_of(each("src/billing/a.c", "src/x/key.pem")) == "client"
  expect policy.owner_of("tools/a.c") is none
}

test "a checked pattern covers what a shared one does" {
  policy = policy_of("checked img *.jpg\nchecked /logo.png")
  expect policy.declares_checked(each("img/a.png", "src/img/x/a.png", "src/a.jpg", "logo.png"))
  expect not policy.declares_checked(each("imgs/a.png", "src/logo.png", "a.JPG"))
}

test "a public name is matched whole" {
  policy = policy_of("public stdio.h sys/*.h boost/**")
  expect policy.declares_public(each("stdio.h", "sys/types.h", "boost/a/b.hpp"))
  expect not policy.declares_public(
    each("client/stdio.h", "sys/a/b.h", "boost/../x.h", "stdio.h/x")
  )
}

test "the last rule that covers a file gives its notice" {
  policy = policy_of("notice mit src *.h\nnotice ./more/bsd src/net")
  expect policy.notice_for(each("src/a.c", "inc/a.h"))?.text == "mit\n"
  expect policy.notice_for("src/net/a.h")?.file == "more/bsd"
  expect policy.notice_for("a.c") is none
}
