{
  "passages": [
    {
      "typeface": 3,
      "text": "THE PRINTERS FAIR\nBUZZ & FIZZ\n"
    },
    {
      "typeface": 1,
      "text": "\nFive fine presses will fill the old post office\nwith the smell of ink, from first light until\nthe last sheet is off the stone. Come and see\neleven letterpress printers at their benches,\nand set a line of your own to take home.\n\n"
    },
    {
      "typeface": 2,
      "text": "Coffee and waffles in the yard.\n"
    }
  ]
}
