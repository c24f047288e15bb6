{"scenario":"long_night","seed":7,"now":24,"schedule":{"hours":[{"loads":[96,59,39],"border":481,"power":100},{"loads":[98,60,38],"border":481,"power":100},{"loads":[99,60,36],"border":481,"power":100},{"loads":[100,61,34],"border":480,"power":100},{"loads":[100,62,33],"border":479,"power":100},{"loads":[100,63,33],"border":478,"power":100},{"loads":[100,64,34],"border":474,"power":100},{"loads":[100,64,35],"border":470,"power":100},{"loads":[100,64,36],"border":467,"power":100},{"loads":[100,65,36],"border":463,"power":100},{"loads":[100,66,35],"border":460,"power":100},{"loads":[100,68,34],"border":458,"power":100},{"loads":[100,69,33],"border":453,"power":100},{"loads":[100,71,34],"border":450,"power":100},{"loads":[100,72,35],"border":445,"power":100},{"loads":[100,73,36],"border":440,"power":100},{"loads":[100,75,37],"border":435,"power":100},{"loads":[100,75,39],"border":430,"power":100},{"loads":[100,76,40],"border":426,"power":100},{"loads":[100,77,41],"border":421,"power":100},{"loads":[100,78,42],"border":415,"power":100},{"loads":[100,79,43],"border":411,"power":100},{"loads":[100,81,44],"border":405,"power":100},{"loads":[100,82,45],"border":400,"power":100},{"loads":[100,84,46],"border":510,"power":100},{"loads":[100,85,46],"border":504,"power":100},{"loads":[100,86,46],"border":499,"power":100},{"loads":[100,87,47],"border":493,"power":100},{"loads":[100,88,48],"border":488,"power":100},{"loads":[100,88,51],"border":481,"power":100},{"loads":[100,87,54],"border":476,"power":100},{"loads":[100,86,58],"border":470,"power":100},{"loads":[100,85,59],"border":466,"power":100},{"loads":[100,84,57],"border":460,"power":100},{"loads":[100,83,55],"border":455,"power":100},{"loads":[100,84,53],"border":449,"power":100},{"loads":[100,84,52],"border":444,"power":100},{"loads":[100,85,52],"border":438,"power":100},{"loads":[100,85,52],"border":432,"power":100},{"loads":[100,86,53],"border":427,"power":100},{"loads":[100,86,53],"border":421,"power":100},{"loads":[100,87,52],"border":416,"power":100},{"loads":[100,86,52],"border":409,"power":100},{"loads":[100,85,52],"border":407,"power":100},{"loads":[100,84,53],"border":408,"power":100},{"loads":[100,82,54],"border":411,"power":100},{"loads":[100,81,54],"border":416,"power":100},{"loads":[100,80,55],"border":423,"power":100},{"loads":[100,79,55],"border":421,"power":100},{"loads":[100,79,55],"border":427,"power":100},{"loads":[100,80,55],"border":430,"power":100},{"loads":[100,81,53],"border":431,"power":100},{"loads":[100,83,52],"border":431,"power":100},{"loads":[100,84,52],"border":429,"power":100},{"loads":[100,85,52],"border":425,"power":100},{"loads":[100,85,52],"border":420,"power":100},{"loads":[100,83,53],"border":419,"power":100},{"loads":[100,81,54],"border":421,"power":100},{"loads":[100,79,56],"border":427,"power":100},{"loads":[100,77,57],"border":432,"power":100},{"loads":[100,76,57],"border":445,"power":100},{"loads":[100,75,57],"border":456,"power":100},{"loads":[100,75,57],"border":463,"power":100},{"loads":[100,75,58],"border":470,"power":100},{"loads":[100,75,57],"border":475,"power":100},{"loads":[100,75,57],"border":478,"power":100},{"loads":[100,75,57],"border":481,"power":100},{"loads":[100,75,57],"border":483,"power":100},{"loads":[100,75,57],"border":484,"power":100},{"loads":[100,76,55],"border":485,"power":100},{"loads":[100,75,52],"border":486,"power":100},{"loads":[87,53,35],"border":484,"power":100}]},"added":[{"at":24,"event":{"trip":"ashby"}},{"at":24,"event":{"mend":["ashby","spare"]}},{"at":24,"event":{"move":["tuesday",1059]}},{"at":24,"event":{"reserve":4000}}],"is_automatic":false,"is_following":false,"unreserved":{"hours":[{"loads":[96,59,39],"border":481,"power":100},{"loads":[98,60,38],"border":481,"power":100},{"loads":[99,60,36],"border":481,"power":100},{"loads":[100,61,34],"border":480,"power":100},{"loads":[100,62,33],"border":479,"power":100},{"loads":[100,63,33],"border":478,"power":100},{"loads":[100,64,34],"border":474,"power":100},{"loads":[100,64,35],"border":470,"power":100},{"loads":[100,64,36],"border":467,"power":100},{"loads":[100,65,36],"border":463,"power":100},{"loads":[100,66,35],"border":460,"power":100},{"loads":[100,68,34],"border":458,"power":100},{"loads":[100,69,33],"border":453,"power":100},{"loads":[100,71,34],"border":450,"power":100},{"loads":[100,72,35],"border":445,"power":100},{"loads":[100,73,36],"border":440,"power":100},{"loads":[100,75,37],"border":435,"power":100},{"loads":[100,75,39],"border":430,"power":100},{"loads":[100,76,40],"border":426,"power":100},{"loads":[100,77,41],"border":421,"power":100},{"loads":[100,78,42],"border":415,"power":100},{"loads":[100,79,43],"border":411,"power":100},{"loads":[100,81,44],"border":405,"power":100},{"loads":[100,82,45],"border":400,"power":100},{"loads":[0,100,100],"border":600,"power":0},{"loads":[65,100,100],"border":600,"power":0},{"loads":[65,100,100],"border":600,"power":0},{"loads":[65,100,86],"border":600,"power":0},{"loads":[65,100,82],"border":600,"power":0},{"loads":[65,100,74],"border":600,"power":0},{"loads":[65,99,66],"border":600,"power":0},{"loads":[65,96,64],"border":600,"power":0},{"loads":[65,93,62],"border":600,"power":0},{"loads":[65,90,60],"border":600,"power":0},{"loads":[65,88,59],"border":600,"power":0},{"loads":[65,86,60],"border":600,"power":0},{"loads":[65,85,55],"border":600,"power":0},{"loads":[65,84,50],"border":600,"power":0},{"loads":[65,84,47],"border":600,"power":0},{"loads":[100,98,46],"border":600,"power":0},{"loads":[100,100,44],"border":600,"power":0},{"loads":[100,100,39],"border":600,"power":0},{"loads":[100,100,37],"border":600,"power":0},{"loads":[100,100,41],"border":600,"power":0},{"loads":[100,100,48],"border":600,"power":0},{"loads":[100,100,57],"border":600,"power":0},{"loads":[100,100,71],"border":438,"power":22},{"loads":[100,100,79],"border":600,"power":100},{"loads":[100,100,71],"border":472,"power":100},{"loads":[100,99,64],"border":463,"power":96},{"loads":[100,100,65],"border":453,"power":95},{"loads":[100,100,67],"border":441,"power":96},{"loads":[100,100,69],"border":424,"power":97},{"loads":[100,100,68],"border":405,"power":96},{"loads":[100,100,63],"border":390,"power":91},{"loads":[100,99,51],"border":377,"power":87},{"loads":[100,98,45],"border":369,"power":89},{"loads":[100,97,48],"border":354,"power":89},{"loads":[100,97,57],"border":367,"power":89},{"loads":[100,96,65],"border":430,"power":90},{"loads":[100,96,73],"border":491,"power":91},{"loads":[100,96,80],"border":544,"power":91},{"loads":[100,96,84],"border":586,"power":91},{"loads":[100,95,82],"border":598,"power":97},{"loads":[100,95,86],"border":600,"power":98},{"loads":[100,93,82],"border":600,"power":100},{"loads":[100,94,79],"border":585,"power":100},{"loads":[100,95,78],"border":564,"power":96},{"loads":[100,91,79],"border":566,"power":100},{"loads":[100,94,83],"border":582,"power":100},{"loads":[100,94,88],"border":600,"power":100},{"loads":[100,72,77],"border":600,"power":100}]},"proposed":{"hours":[{"loads":[96,59,39],"border":481,"power":100},{"loads":[98,60,38],"border":481,"power":100},{"loads":[99,60,36],"border":481,"power":100},{"loads":[100,61,34],"border":480,"power":100},{"loads":[100,62,33],"border":479,"power":100},{"loads":[100,63,33],"border":478,"power":100},{"loads":[100,64,34],"border":474,"power":100},{"loads":[100,64,35],"border":470,"power":100},{"loads":[100,64,36],"border":467,"power":100},{"loads":[100,65,36],"border":463,"power":100},{"loads":[100,66,35],"border":460,"power":100},{"loads":[100,68,34],"border":458,"power":100},{"loads":[100,69,33],"border":453,"power":100},{"loads":[100,71,34],"border":450,"power":100},{"loads":[100,72,35],"border":445,"power":100},{"loads":[100,73,36],"border":440,"power":100},{"loads":[100,75,37],"border":435,"power":100},{"loads":[100,75,39],"border":430,"power":100},{"loads":[100,76,40],"border":426,"power":100},{"loads":[100,77,41],"border":421,"power":100},{"loads":[100,78,42],"border":415,"power":100},{"loads":[100,79,43],"border":411,"power":100},{"loads":[100,81,44],"border":405,"power":100},{"loads":[100,82,45],"border":400,"power":100},{"loads":[0,100,100],"border":600,"power":0},{"loads":[65,100,100],"border":600,"power":0},{"loads":[65,100,100],"border":600,"power":0},{"loads":[65,100,86],"border":600,"power":0},{"loads":[65,100,82],"border":600,"power":0},{"loads":[65,100,74],"border":600,"power":0},{"loads":[65,99,66],"border":600,"power":0},{"loads":[65,96,64],"border":600,"power":0},{"loads":[65,93,62],"border":600,"power":0},{"loads":[65,90,60],"border":600,"power":0},{"loads":[65,88,59],"border":600,"power":0},{"loads":[65,86,60],"border":600,"power":0},{"loads":[65,85,55],"border":600,"power":0},{"loads":[65,84,50],"border":600,"power":0},{"loads":[65,84,47],"border":600,"power":0},{"loads":[100,98,46],"border":600,"power":0},{"loads":[100,100,44],"border":600,"power":0},{"loads":[100,100,39],"border":600,"power":0},{"loads":[100,100,37],"border":600,"power":0},{"loads":[100,100,41],"border":600,"power":0},{"loads":[100,100,48],"border":600,"power":0},{"loads":[100,100,57],"border":600,"power":0},{"loads":[100,100,71],"border":438,"power":22},{"loads":[100,100,79],"border":600,"power":100},{"loads":[100,100,71],"border":472,"power":100},{"loads":[100,99,64],"border":463,"power":96},{"loads":[100,100,65],"border":453,"power":95},{"loads":[100,100,67],"border":441,"power":96},{"loads":[100,100,69],"border":424,"power":97},{"loads":[100,100,68],"border":405,"power":96},{"loads":[100,100,63],"border":390,"power":91},{"loads":[100,99,51],"border":377,"power":87},{"loads":[100,98,45],"border":369,"power":89},{"loads":[100,97,48],"border":354,"power":89},{"loads":[100,97,57],"border":367,"power":89},{"loads":[100,96,65],"border":430,"power":90},{"loads":[100,96,73],"border":491,"power":91},{"loads":[100,96,80],"border":544,"power":91},{"loads":[100,96,84],"border":586,"power":91},{"loads":[100,95,82],"border":598,"power":97},{"loads":[100,95,86],"border":600,"power":98},{"loads":[100,93,82],"border":600,"power":100},{"loads":[100,94,79],"border":585,"power":100},{"loads":[100,95,78],"border":564,"power":96},{"loads":[100,91,79],"border":566,"power":100},{"loads":[100,94,83],"border":582,"power":100},{"loads":[100,94,88],"border":600,"power":100},{"loads":[100,72,77],"border":600,"power":100}]}}
