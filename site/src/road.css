.road { padding: 0.5rem }
.picture { position: relative; aspect-ratio: 960 / 520; overflow: hidden; border-radius: 3px; background: #cfe4ee }
.scene { position: absolute; inset: 0 }
