{"seed":4,"court":{"earlier":[],"concessions":[],"claims":[{"letter":0,"report":{"event":{"day":-2,"deed":{"visit":"howlers"}},"witness":"coati","evidence":"glimpsed","troop":"howlers"},"has_fallen":true},{"letter":1,"report":{"event":{"day":-2,"deed":{"asleep":"coati"}},"witness":"iguana","evidence":"heard","troop":"capuchins"},"has_fallen":true},{"letter":2,"report":{"event":{"day":-2,"deed":{"asleep":"iguana"}},"witness":"macaw","evidence":"glimpsed","troop":"howlers"},"has_fallen":false}],"is_truce":false},"known":[{"event":{"day":-3,"deed":{"favor":"capuchins"}},"witness":"iguana","evidence":"saw","troop":"capuchins"},{"event":{"day":-3,"deed":{"visit":"capuchins"}},"witness":"iguana","evidence":"glimpsed","troop":"capuchins"},{"event":{"day":-3,"deed":"bare"},"witness":"agouti","evidence":"heard","troop":"howlers"},{"event":{"day":-3,"deed":"ripe"},"witness":"macaw","evidence":"saw","troop":"capuchins"},{"event":{"day":-2,"deed":{"visit":"howlers"}},"witness":"coati","evidence":"glimpsed","troop":"howlers"},{"event":{"day":-2,"deed":{"bribed":["coati","howlers"]}},"witness":"toucan","evidence":"glimpsed","troop":"capuchins"},{"event":{"day":-2,"deed":{"asleep":"iguana"}},"witness":"macaw","evidence":"glimpsed","troop":"howlers"},{"event":{"day":-2,"deed":"bare"},"witness":"iguana","evidence":"heard","troop":"capuchins"},{"event":{"day":-2,"deed":{"away":"howlers"}},"witness":"macaw","evidence":"saw","troop":"howlers"},{"event":{"day":-2,"deed":{"asleep":"coati"}},"witness":"iguana","evidence":"heard","troop":"capuchins"},{"event":{"day":-2,"deed":{"promise":"capuchins"}},"witness":"agouti","evidence":"saw","troop":"capuchins"},{"event":{"day":-1,"deed":{"bribed":["macaw","capuchins"]}},"witness":"iguana","evidence":"heard","troop":"howlers"},{"event":{"day":-1,"deed":{"bribed":["macaw","howlers"]}},"witness":"agouti","evidence":"saw","troop":"capuchins"},{"event":{"day":-1,"deed":{"lied":"agouti"}},"witness":"toucan","evidence":"saw","troop":"capuchins"},{"event":{"day":-1,"deed":{"waived":"howlers"}},"witness":"coati","evidence":"heard","troop":"capuchins"},{"event":{"day":-1,"deed":{"favor":"howlers"}},"witness":"coati","evidence":"glimpsed","troop":"howlers"},{"event":{"day":-1,"deed":{"asleep":"kinkajou"}},"witness":"iguana","evidence":"saw","troop":"capuchins"},{"event":{"day":-1,"deed":{"vindicated":"agouti"}},"witness":"coati","evidence":"glimpsed","troop":"howlers"},{"event":{"day":-1,"deed":{"lied":"iguana"}},"witness":"coati","evidence":"heard","troop":"howlers"},{"event":{"day":-1,"deed":{"awake":"kinkajou"}},"witness":"agouti","evidence":"saw","troop":"howlers"},{"event":{"day":-1,"deed":{"bullied":"howlers"}},"witness":"kinkajou","evidence":"glimpsed","troop":"howlers"},{"event":{"day":-1,"deed":{"promise":"howlers"}},"witness":"iguana","evidence":"glimpsed","troop":"howlers"}],"memories":[]}