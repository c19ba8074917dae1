I wish to make a complaint to the management. I travel in a box. He travels by Pullman.
He gets a plump pillow and a chocolate. I get my own boots in my ear.
Last spring I had a problem with a woodpecker, and did he call a doctor? He bought putty.
So I am putting my foot down. Would one of you kindly come up here and put my foot down?
