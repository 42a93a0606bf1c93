/* The page goes on in the color of the nearest clouds. */
.title { min-height: 100dvh; padding-bottom: 2rem; background: var(--fair-cloud) }

.vista { position: relative; height: clamp(17rem, min(64vh, 75vw), 44rem) }

h1 {
  position: absolute;
  inset: 5% 0 auto;
  color: var(--night);
  font-size: clamp(2.4rem, min(6vw, 9vh), 5rem);
  font-weight: 400;
  line-height: 1;
  text-align: center;
}

h1 small { display: block; color: inherit; font-size: 0.42em; font-style: italic; letter-spacing: 0 }

form {
  position: relative;
  display: grid;
  gap: 1rem;
  width: min(50rem, 100% - 1.5rem);
  max-width: none;
  margin: -2.2rem auto 0;
  padding: 1.4rem 1.8rem;
  box-shadow: inset 0 0 3rem #c9a45c2e, 0 0.4rem 1.2rem #6b4a1f40;
  text-align: center;
}

.lead { margin: 0; font-size: 1.15rem; text-wrap: balance }

ol { display: grid; grid-template-columns: repeat(auto-fit, minmax(12rem, 1fr)); gap: 0.75rem 1.5rem; margin: 0; padding: 0; list-style: none }
li { margin: 0; color: var(--faded-ink); line-height: 1.3; text-wrap: balance }
li b { display: block; color: var(--wax); font-size: 1.1rem }

.start { display: flex; flex-wrap: wrap; gap: 0.75rem 1.25rem; justify-content: center }
.start label { display: flex; gap: 0.5rem; align-items: center }
.start input { width: 5rem; text-align: center }
form > small { margin-top: -0.4rem; color: var(--faded-ink) }
