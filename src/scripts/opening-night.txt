Good evening! They call me Woody, and the stiff one here is my assistant.
He is a little nervous tonight, so please do not stare at his lips.
Look at this face instead. Solid oak! Not a wrinkle since the day I was built.
We have an understanding, he and I. I tell the jokes, and he takes the money.
Still, it is steady work. It beats a career as a chair.
