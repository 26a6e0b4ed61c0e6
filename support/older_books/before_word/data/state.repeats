lª]þýØgoAƒ‹êÖ8É¤¤ßp¥¥^Úé)æ˜¾”