import test_tabs { open_tab }

with test_tabs

test "the page shows the cave" { expect open_tab("/").is_visible("The Sinkhole Sun Engine") }
