package main

func Example() {
	main()
	// Output:
	// Mon Jan 4   promise Ada 1 x Middlemarch by Fri Jan 15
	// Mon Jan 4   promise Ben 1 x Stoner by Mon Jan 18
	// Tue Jan 5   promise Cy 1 x Piranesi by Fri Jan 15
	// Wed Jan 6   Ben cancels
	// Thu Jan 7   promise the book club 4 x Stoner by Mon Jan 11
	// Thu Jan 7   send order 1 to Swift for 44.08 (minimum met)
	// Thu Jan 7     4 x Stoner at 11.02
	// Sat Jan 9   tell the book club that Stoner is in
	// Sat Jan 9   send order 2 to Harbor for 35.65 (topped up)
	// Sat Jan 9     1 x Middlemarch at 8.05
	// Sat Jan 9     1 x Piranesi at 10.35
	// Sat Jan 9     3 x Emma at 5.75, for the shelf
	// Thu Jan 14  tell Ada that Middlemarch is in
	// Thu Jan 14  Harbor has run out of Piranesi
	// Thu Jan 14  tell Cy that Piranesi is now due Sat Jan 16
	// Thu Jan 14  send order 3 to Swift for 11.70 (promise due)
	// Thu Jan 14    1 x Piranesi at 11.70
	// Sat Jan 16  tell Cy that Piranesi is in
	// Top-ups took 17.25 of the 30.00 stock budget.
}
