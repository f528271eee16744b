{"title":"Widow’s End","brief":{"seed":1,"dials":{"wealth":0,"family":0,"eccentricity":0,"height":3,"grandeur":0,"clutter":2},"wishes":[{"id":0,"kind":"kitchen","name":""},{"id":1,"kind":"dining_room","name":""},{"id":2,"kind":"parlor","name":""},{"id":3,"kind":"workshop","name":""},{"id":4,"kind":"crypt","name":""}]},"plan":{"rooms":[{"kind":"bedroom","floor":3,"left":-6,"width":4,"aisles":[],"decor":{"seed":2015076739,"wealth":0,"grandeur":0,"eccentricity":0,"clutter":2},"is_locked":false},{"kind":"landing","floor":3,"left":-2,"width":4,"aisles":[],"decor":{"seed":1606746182,"wealth":0,"grandeur":0,"eccentricity":0,"clutter":2},"is_locked":false},{"kind":"parlor","floor":2,"left":-6,"width":4,"fireplace":-6,"aisles":[],"wish":2,"decor":{"seed":2977822247,"wealth":0,"grandeur":0,"eccentricity":0,"clutter":2},"is_locked":false},{"kind":"landing","floor":2,"left":-2,"width":4,"aisles":[],"decor":{"seed":2874123738,"wealth":0,"grandeur":0,"eccentricity":0,"clutter":2},"is_locked":false},{"kind":"crypt","floor":1,"left":-6,"width":4,"aisles":[],"wish":4,"decor":{"seed":2145740875,"wealth":0,"grandeur":0,"eccentricity":0,"clutter":2},"is_locked":true},{"kind":"landing","floor":1,"left":-2,"width":4,"aisles":[],"decor":{"seed":2014931248,"wealth":0,"grandeur":0,"eccentricity":0,"clutter":2},"is_locked":false},{"kind":"workshop","floor":1,"left":2,"width":3,"aisles":[],"wish":3,"decor":{"seed":4173862191,"wealth":0,"grandeur":0,"eccentricity":0,"clutter":2},"is_locked":false},{"kind":"dining_room","floor":0,"left":-7,"width":5,"aisles":[],"wish":1,"decor":{"seed":771639189,"wealth":0,"grandeur":0,"eccentricity":0,"clutter":2},"is_locked":false},{"kind":"hall","floor":0,"left":-2,"width":4,"aisles":[],"decor":{"seed":3253359116,"wealth":0,"grandeur":0,"eccentricity":0,"clutter":2},"is_locked":false},{"kind":"box_room","floor":0,"left":2,"width":3,"aisles":[],"decor":{"seed":1571933697,"wealth":0,"grandeur":0,"eccentricity":0,"clutter":2},"is_locked":false},{"kind":"kitchen","floor":-1,"left":-7,"width":5,"fireplace":-6,"aisles":[],"wish":0,"decor":{"seed":1114376125,"wealth":0,"grandeur":0,"eccentricity":0,"clutter":2},"is_locked":false},{"kind":"cellar_stairs","floor":-1,"left":-2,"width":4,"aisles":[],"decor":{"seed":3921623579,"wealth":0,"grandeur":0,"eccentricity":0,"clutter":2},"is_locked":false}],"stairs":[{"floor":-1,"column":0,"is_spiral":false},{"floor":0,"column":0,"is_spiral":false},{"floor":1,"column":0,"is_spiral":false},{"floor":2,"column":0,"is_spiral":false}],"shaft":{"column":-7,"kitchen_floor":-1,"dining_floor":0}},"names":[]}
