{"title":"Nine, Pepper Street","brief":{"seed":540,"dials":{"wealth":2,"family":2,"eccentricity":1,"height":0,"grandeur":2,"clutter":2},"wishes":[{"id":0,"kind":"kitchen","name":""},{"id":1,"kind":"dining_room","name":""},{"id":2,"kind":"parlor","name":""},{"id":3,"kind":"study","name":""},{"id":4,"kind":"studio","name":""}]},"plan":{"rooms":[{"kind":"nook","floor":2,"left":-3,"width":1,"aisles":[],"decor":{"seed":142390824,"wealth":2,"grandeur":2,"eccentricity":1,"clutter":2},"is_locked":true},{"kind":"nook","floor":1,"left":-3,"width":1,"aisles":[-3,-3],"decor":{"seed":3669879213,"wealth":2,"grandeur":2,"eccentricity":1,"clutter":2},"is_locked":false},{"kind":"bathroom","floor":0,"left":-15,"width":3,"aisles":[],"decor":{"seed":3969890537,"wealth":2,"grandeur":2,"eccentricity":1,"clutter":2},"is_locked":false},{"kind":"servants_room","floor":0,"left":-12,"width":5,"aisles":[],"decor":{"seed":1762641765,"wealth":2,"grandeur":2,"eccentricity":1,"clutter":2},"is_locked":false},{"kind":"dining_room","floor":0,"left":-7,"width":5,"fireplace":-6,"aisles":[-3],"wish":1,"decor":{"seed":1266034952,"wealth":2,"grandeur":2,"eccentricity":1,"clutter":2},"is_locked":false},{"kind":"hall","floor":0,"left":-2,"width":4,"aisles":[],"decor":{"seed":2219028031,"wealth":2,"grandeur":2,"eccentricity":1,"clutter":2},"is_locked":false},{"kind":"studio","floor":0,"left":2,"width":3,"aisles":[],"wish":4,"decor":{"seed":1815726602,"wealth":2,"grandeur":2,"eccentricity":1,"clutter":2},"is_locked":false},{"kind":"study","floor":0,"left":5,"width":3,"aisles":[],"wish":3,"decor":{"seed":1050661492,"wealth":2,"grandeur":2,"eccentricity":1,"clutter":2},"is_locked":false},{"kind":"parlor","floor":0,"left":8,"width":3,"fireplace":8,"aisles":[],"wish":2,"decor":{"seed":1396945996,"wealth":2,"grandeur":2,"eccentricity":1,"clutter":2},"is_locked":false},{"kind":"nursery","floor":0,"left":11,"width":4,"aisles":[],"decor":{"seed":406004480,"wealth":2,"grandeur":2,"eccentricity":1,"clutter":2},"is_locked":false},{"kind":"bedroom","floor":0,"left":15,"width":4,"fireplace":16,"aisles":[],"decor":{"seed":215299989,"wealth":2,"grandeur":2,"eccentricity":1,"clutter":2},"is_locked":false},{"kind":"kitchen","floor":-1,"left":-7,"width":5,"fireplace":-6,"aisles":[],"wish":0,"decor":{"seed":1249476244,"wealth":2,"grandeur":2,"eccentricity":1,"clutter":2},"is_locked":false},{"kind":"cellar_stairs","floor":-1,"left":-2,"width":4,"aisles":[],"decor":{"seed":1575628147,"wealth":2,"grandeur":2,"eccentricity":1,"clutter":2},"is_locked":false},{"kind":"pantry","floor":-1,"left":2,"width":4,"aisles":[],"decor":{"seed":973884026,"wealth":2,"grandeur":2,"eccentricity":1,"clutter":2},"is_locked":false}],"stairs":[{"floor":-1,"column":0,"is_spiral":false},{"floor":1,"column":-3,"is_spiral":true},{"floor":0,"column":-3,"is_spiral":true}],"shaft":{"column":-3,"kitchen_floor":-1,"dining_floor":0}},"names":[]}
