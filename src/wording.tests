expect of("  “Holy, HOLY — holy!” ") == "holy holy holy "
expect of("O’er ever-rolling heav'n") == "oer ever rolling heavn "
expect of("Noe\u{308}l") == of("NOËL")
expect of("3:16, $5, 10%") == "3 16 $5 10% "
expect of("* * *") == ""
