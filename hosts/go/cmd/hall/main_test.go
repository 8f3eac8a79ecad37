package main

func Example() {
	main()
	// Output:
	// The first plan
	//   Head: Sofía, Elena, Marco, Abuela
	//   Rose: Rosa, Hugo, Leo, Chuy
	//   Lily: Diego, Raúl, Dani, Paloma
	//   Iris: Bob, Sue
	//   Unmet: Chuy with Sofía
	// Sue cancels
	//   Head: Sofía, Elena, Marco, Abuela
	//   Rose: Rosa, Hugo, Leo, Chuy
	//   Lily: Diego, Raúl, Dani, Paloma
	//   Iris: Bob
	//   Unmet: Chuy with Sofía
	// Nico Garza replies late
	//   Head: Sofía, Elena, Marco, Abuela
	//   Rose: Rosa, Hugo, Leo, Nico
	//   Lily: Diego, Raúl, Dani, Paloma
	//   Iris: Bob, Chuy
	//   Moved: Chuy, from Rose to Iris
	//   Unmet: Chuy with Sofía
}
