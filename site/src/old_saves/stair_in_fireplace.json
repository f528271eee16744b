{"title":"Nine, Pepper Street","brief":{"seed":685,"dials":{"wealth":2,"family":2,"eccentricity":1,"height":0,"grandeur":2,"clutter":2},"wishes":[{"id":0,"kind":"kitchen","name":""},{"id":1,"kind":"dining_room","name":""},{"id":2,"kind":"parlor","name":""},{"id":3,"kind":"study","name":""},{"id":4,"kind":"studio","name":""}]},"plan":{"rooms":[{"kind":"servants_room","floor":4,"left":2,"width":3,"aisles":[2],"decor":{"seed":2660184118,"wealth":2,"grandeur":2,"eccentricity":1,"clutter":2},"is_locked":true},{"kind":"bedroom","floor":3,"left":2,"width":3,"fireplace":2,"aisles":[],"decor":{"seed":2826660264,"wealth":2,"grandeur":2,"eccentricity":1,"clutter":2},"is_locked":true},{"kind":"studio","floor":2,"left":2,"width":3,"aisles":[2,3],"wish":4,"decor":{"seed":1596818704,"wealth":2,"grandeur":2,"eccentricity":1,"clutter":2},"is_locked":false},{"kind":"parlor","floor":1,"left":2,"width":3,"fireplace":2,"aisles":[],"wish":2,"decor":{"seed":3356994775,"wealth":2,"grandeur":2,"eccentricity":1,"clutter":2},"is_locked":true},{"kind":"dining_room","floor":0,"left":-10,"width":5,"fireplace":-9,"aisles":[],"wish":1,"decor":{"seed":935981506,"wealth":2,"grandeur":2,"eccentricity":1,"clutter":2},"is_locked":false},{"kind":"study","floor":0,"left":-5,"width":3,"aisles":[],"wish":3,"decor":{"seed":2468641003,"wealth":2,"grandeur":2,"eccentricity":1,"clutter":2},"is_locked":false},{"kind":"hall","floor":0,"left":-2,"width":4,"aisles":[],"decor":{"seed":421234178,"wealth":2,"grandeur":2,"eccentricity":1,"clutter":2},"is_locked":false},{"kind":"bathroom","floor":0,"left":2,"width":4,"aisles":[3],"decor":{"seed":1418428702,"wealth":2,"grandeur":2,"eccentricity":1,"clutter":2},"is_locked":false},{"kind":"nursery","floor":0,"left":6,"width":4,"aisles":[],"decor":{"seed":2546156397,"wealth":2,"grandeur":2,"eccentricity":1,"clutter":2},"is_locked":false},{"kind":"kitchen","floor":-1,"left":-10,"width":5,"fireplace":-9,"aisles":[],"wish":0,"decor":{"seed":1223474888,"wealth":2,"grandeur":2,"eccentricity":1,"clutter":2},"is_locked":false},{"kind":"pantry","floor":-1,"left":-5,"width":3,"aisles":[],"decor":{"seed":4183357720,"wealth":2,"grandeur":2,"eccentricity":1,"clutter":2},"is_locked":false},{"kind":"cellar_stairs","floor":-1,"left":-2,"width":4,"aisles":[],"decor":{"seed":2725253905,"wealth":2,"grandeur":2,"eccentricity":1,"clutter":2},"is_locked":false}],"stairs":[{"floor":-1,"column":0,"is_spiral":false},{"floor":3,"column":2,"is_spiral":true},{"floor":2,"column":2,"is_spiral":true},{"floor":0,"column":3,"is_spiral":true},{"floor":1,"column":3,"is_spiral":true}],"shaft":{"column":-10,"kitchen_floor":-1,"dining_floor":0}},"names":[]}
